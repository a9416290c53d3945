// A slim panel in the sidebar, with a few words and then a button.

pub view Offer(words: Str, children: view()) {
  <div class="panel offer">
    <span class="muted">{words}</span>
    children()
  </div>
}

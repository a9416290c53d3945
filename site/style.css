@import "stet/look";

@palette { color: #a8323e; gray: warm }

:root {
  --font-heading: "Iowan Old Style", "Palatino Linotype", Palatino, Georgia, serif;
  --paper: #fffaf0;
  --rule: #e6d7b8;
  --good: #2f6b2a;
  --bad: #b3261e;
}

/* The stripes along the top are those of a woven carrying cloth. */
body {
  min-height: 100dvh;
  background:
    repeating-linear-gradient(
      90deg, #a8323e 0 44px, #f0b53c 0 50px, #23766f 0 68px, #fffaf0 0 72px,
      #d6336c 0 92px, #3d2f6b 0 100px, #f0b53c 0 104px
    ) top / 100% 6px no-repeat,
    #f6edd9;
}

.panel button:not([class]) { background: #f1e4c8 }
.panel button:not([class]):hover { background: #e8d6ae }

.panel {
  display: grid;
  grid-template-columns: minmax(0, 1fr);
  gap: 0.5rem;
  padding: 0.7rem 0.8rem;
  border: 1px solid var(--rule);
  border-radius: 14px;
  background: var(--paper);
}
.panel > header { display: flex; align-items: baseline; justify-content: space-between }
.panel h2 { margin: 0; font-size: 1.1rem }

dialog { background: var(--paper) }
.wide-dialog { width: min(52rem, 100vw - 1rem); max-width: none }
.wide-dialog header { display: flex; align-items: center; justify-content: space-between; margin: 0 }
.wide-dialog h2 { font-size: 1.6rem }

/* Stet's look lets what's chosen out of forced colors, where the theme's text would meet our fills.
   Here it takes the theme's colors, as its neighbors do, and is marked by a thick frame. */
@media (forced-colors: active) {
  [aria-pressed="true"], [aria-selected="true"] {
    position: relative;
    forced-color-adjust: auto;
    border-color: Highlight !important;
    color: ButtonText;
  }

  :is([aria-pressed="true"], [aria-selected="true"])::after {
    content: "";
    position: absolute;
    inset: -2px;
    border: 5px solid Highlight;
    border-radius: inherit;
  }

  /* A lens has no room between its name and its edge. */
  [role="tab"][aria-selected="true"]::after { inset: -4px }
}

import ./board { Board }

view Page() {
  <main>
    <h1>"Walls With Small Doors"</h1>
    <Board/>
  </main>
}

import ./diagram/diagram { Diagram }

view Page() {
  <main class="app"><Diagram/></main>
}

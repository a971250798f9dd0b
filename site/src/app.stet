import ./stage { Stage }

view Page() {
  <main class="stage"><Stage sky={:sunset}/></main>
}

view Page() {
  <main class="flow narrow">
    <h1>"The Melting Crossing"</h1>
  </main>
}

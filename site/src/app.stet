import ./stage { Stage }

view Page() {
  <main class="light">
    <div class="stage">
      <Stage/>
      <header>
        <h1>"Wind in the Harbor"</h1>
      </header>
    </div>
  </main>
}

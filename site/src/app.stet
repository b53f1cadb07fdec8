import ./scene/scene { Scene }

view Page() {
  <div class="app dark">
    <header>
      <h1>"Bend It in " <em>"Neon"</em></h1>
    </header>
    <main>
      <div class="stage"><Scene/></div>
    </main>
  </div>
}

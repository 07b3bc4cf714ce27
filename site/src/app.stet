import ./calendar { Calendar }

view Page() {
  <main>
    <header class="masthead">
      <hgroup>
        <h1>"Chasing the Blossom Front"</h1>
        <p>"Plan one trip north, and see how it fares in every spring that might come."</p>
      </hgroup>
    </header>
    <section class="panel planner" aria-label="Calendar">
      <Calendar/>
    </section>
  </main>
}

// Plans the lines of a handwritten panel in Arabic script.
import ./views/board { Board }

view Page() {
  <div class="app">
    <header class="masthead">
      <h1><Emblem/>"Calligraphy Line Planner"</h1>
    </header>
    <main class="stack"><Board/></main>
  </div>
}

// Three pen dots.
view Emblem() {
  <svg class="emblem" viewBox="0 0 24 20" aria-hidden="true">
    <path d="M12 0l6 6-6 6-6-6zM6 8l6 6-6 6-6-6zM18 8l6 6-6 6-6-6z"/>
  </svg>
}

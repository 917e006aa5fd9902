import ./ui/columns { Columns }

view Page() {
  <div class="page">
    <header class="masthead">
      <span class="title">"Gravestone Reading Board"</span>
    </header>
    <main><Columns/></main>
  </div>
}

import ./ui/columns { Columns }
import ./ui/welcome { Welcome }

view Page() {
  <div class="page">
    <header class="masthead">
      <span class="title">"Gravestone Reading Board"</span>
    </header>
    <main><Welcome/><Columns/></main>
  </div>
}

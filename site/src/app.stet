import widgets/tooltips
import ./desk
import ./views/board { Board }

view Page() {
  <div class="page">
    <header class="masthead">
      <hgroup>
        <p>"Council Committee Seats"</p>
        <h1>{desk.council.name}</h1>
      </hgroup>
    </header>
    <main><Board/></main>
    <tooltips.Tooltips/>
  </div>
}

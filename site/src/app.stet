import ./cutouts
import ./words { Actor, Prop }

view Page() {
  <main>
    <h1>"Tonight’s Ending"</h1>
    <svg viewBox="0 0 1000 200" role="img" aria-label="The company">
      for at, actor in Actor.all key at {
        <g transform="translate({60 + 100 * at} 190)"><cutouts.Cutout actor={actor}/></g>
      }
      for at, prop in Prop.all key at {
        <g transform="translate(960 {100 + 60 * at})"><cutouts.PropCutout prop={prop}/></g>
      }
    </svg>
  </main>
}

import ./desk { Desk }
import ./house
import ./reading { Reading }
import ./theater { Theater }

view Page() {
  <div class="house light">
    <header class="masthead">
      <h1>"Tonight’s Ending"</h1>
    </header>
    <main>
      <div class="auditorium">
        <Theater play={house.play} scene={house.scene}/>
      </div>
      <div class="papers">
        <Reading/>
      </div>
      <Desk/>
    </main>
  </div>
}

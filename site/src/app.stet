import ./desk { Desk }
import ./house
import ./reading { Reading }
import ./request { Request }
import ./surtitle { Surtitle }
import ./theater { Theater }

view Page() {
  <div class="house light">
    <header class="masthead">
      <h1>"Tonight’s Ending"</h1>
    </header>
    <main>
      <div class="auditorium">
        <Theater
          play={house.play}
          scene={house.scene}
          effect={house.effect}
          verdict={house.verdict}
        />
        <Surtitle/>
      </div>
      <div class="papers">
        <Request/>
        <Reading/>
      </div>
      <Desk/>
    </main>
  </div>
}

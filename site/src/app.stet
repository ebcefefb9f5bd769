import ./art/picture { Picture }
import ./art/shot { morning_shot }
import ./art/town { SharedScenery }

view Page() {
  <main>
    <SharedScenery/>
    <h1>"How the Piano Got There"</h1>
    <div class="stage">
      <Picture shot={morning_shot()} role="img" aria-label="The morning after the flood"/>
    </div>
  </main>
}

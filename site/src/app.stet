import ./art/picture { Picture }
import ./art/shot { tableau }
import ./art/town { SharedScenery }
import ./rules/facts { morning }

view Page() {
  <main>
    <SharedScenery/>
    <h1>"How the Piano Got There"</h1>
    <div class="stage">
      <Picture shot={tableau(morning)} role="img" aria-label="The morning after the flood"/>
    </div>
  </main>
}

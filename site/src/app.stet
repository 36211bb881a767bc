import ./views/roll { CuttingLayout }
import ./views/verdict { Verdict }

view Page() {
  <div class="manual light">
    <main>
      <Verdict/>
      <CuttingLayout/>
    </main>
  </div>
}

import ./undo_keys
import ./views/chair_fields { ChairFields }
import ./views/cloth_picker { ClothPicker, PlainWidthField }
import ./views/cutting_list { CuttingList }
import ./views/exploded { ExplodedChair }
import ./views/finish_picker { FinishPicker }
import ./views/finished { FinishedChair }
import ./views/frame_picker { FramePicker }
import ./views/question { QuestionDialog }
import ./views/roll { CuttingLayout }
import ./views/shortage { Shortage }
import ./views/ticket { Ticket }
import ./views/toolbar { Toolbar }
import ./views/verdict { Verdict }

view Page() {
  <div class="manual light" on.keydown={undo_keys.press(event)}>
    <header>
      <p class="caps">"The upholsterer’s workshop manual"</p>
      <h1>"Chair Cover Cutting Planner"</h1>
    </header>
    <div class="answer"><Verdict/></div>
    <div class="tools"><Toolbar/></div>
    <aside aria-label="The job">
      <Step number={1} title="Pick a frame, and measure it"><FramePicker/><ChairFields/></Step>
      <Step number={2} title="Measure the cloth"><ClothPicker/></Step>
      <Step number={3} title="Try a finish"><FinishPicker/><PlainWidthField/></Step>
    </aside>
    <main>
      <Ticket class="ticket"/>
      <Shortage/>
      <div class="plate"><ExplodedChair/><FinishedChair/></div>
      <CuttingLayout/>
      <CuttingList/>
    </main>
    <QuestionDialog/>
  </div>
}

view Step(number: Int, title: Str, children: view()) {
  <section>
    <h2><span>"§ {number} "</span>{title}</h2>
    children()
  </section>
}

import widgets/toasts
import widgets/tooltips
import ./state/draft
import ./state/wharf
import ./views/chart { Chart }
import ./views/editor { Editor }
import ./views/flags { Flags }
import ./views/masthead { Masthead }
import ./views/overview { Overview }
import ./views/period { Period }
import ./views/plan { MomentBar, Plan }
import ./views/stay_card { StayCard }
import ./views/stays { Stays }
import ./views/still_at_wharf { StillAtWharf }
import ./views/toolbar { Toolbar }
import ./views/notices { CannotBeDrawn }
import ./views/worst { WorstStretches }

view Page() {
  <div class="page">
    <Masthead/>
    <main>
      if wharf.is_refused { <CannotBeDrawn/> } else { <Panels/> }
    </main>
    if draft.is_open { <Editor/> }
    <toasts.ToastList/>
    <tooltips.Tooltips/>
  </div>
}

view Panels() {
  <section id="wharf" class="panel wharf" aria-label="The wharf">
    <MomentBar/>
    <Plan/>
    <Chart/>
    <Overview/>
    <Toolbar/>
    <StayCard/>
  </section>
  <aside class="panel">
    <Period/>
    <WorstStretches/>
  </aside>
  if wharf.current.cut_off is some(cut_off) { <StillAtWharf cut_off={cut_off}/> }
  <Stays/>
  <Flags/>
}

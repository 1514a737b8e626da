// The Reversing Rainbow, a page about Simpson's paradox.
import widgets/tooltips
import ./chooser { Chooser }
import ./examples { Example }
import ./ledger { Ledger }
import ./stage { Stage }
import ./study { Choice, study }
import ./subgroups { Subgroups }
import ./survey { survey }
import ./wording { announce }

view Page() {
  var choice = Choice {}
  live sheet = Example.bakers.original()
  live findings = survey(@sheet)
  live shown = study(@sheet, @findings, @choice)
  live said = announce(@shown)

  <header class="masthead"><h1>"The Reversing Rainbow"</h1></header>
  <main>
    <section class="sky" aria-label="The overall ranking">
      <div class="verdict" role="status">
        <p class="verdict-label" data-verdict={@shown.duel?.verdict}>{@said.label}</p>
        <h2>{@said.headline}</h2>
        <p class="verdict-detail">{@said.detail}</p>
      </div>
      <Stage study={@shown}/>
    </section>
    <Chooser findings={@findings} study={@shown} choice={edit @choice}/>
    <Subgroups study={@shown}/>
    <Ledger study={@shown}/>
  </main>
  <tooltips.Tooltips/>
}

// The latest bonuses. Choosing one shows its coin, and every digit of it.
import fields
import extra/data_table
import widgets/dialog
import ../game
import ../machine { Bonus, Cause }
import ../mint { ledger_size }
import ../wording
import ./coin { Coin }
import ./every_digit { EveryDigit }

const page_size = 10

data Entry { machine: Int, run: Int, digits: Int, seed: Text, steps: Int, cause: Text, gems: Int }
Entry is fields.Fields

table cause_text(cause: Cause) -> Str {
  :press     => "Press"
  :absorbers => "Absorbers"
  :swap      => "Swap"
  :purchase  => "Purchase"
}

fn Entry.of(bonus: Bonus) -> Entry {
  Entry {
    machine: bonus.machine,
    run: bonus.run,
    digits: bonus.palindrome.length(),
    seed: wording.brief(bonus.seed, room: 20),
    steps: bonus.steps,
    cause: cause_text(bonus.cause),
    gems: bonus.gems(),
  }
}

pub view LedgerPanel() {
  var opened: Bonus? = none
  var query = data_table.Query { page_size }
  live ledger = game.mint.ledger
  live columns = [
    data_table.column("palindrome", "Palindrome", sortable: false, has_data: false),
    data_table.column("seed", "From", sortable: false),
    data_table.column("cause", "Made by"),
    data_table.column("digits", "Digits", numeric: true),
    data_table.column("steps", "Steps", numeric: true),
    data_table.column("gems", "Gems", numeric: true),
  ]
  live entries = @ledger.reversed().map(Entry.of)
  live table = data_table.table(
    @entries,
    entry => "{entry.machine}-{entry.run}",
    @columns,
    @query,
    on.query: @query = value,
  )

  <section class="panel ledger" aria-label="Ledger">
    <header>
      <h2>"Ledger"</h2>
      <p>"Your latest {ledger_size} palindromes"</p>
    </header>
    <data_table.Table
      table={@table}
      label="Bonuses"
      empty="Nothing has been struck yet."
      cards={false}
    >
      view cell(entry, field) {
        if field != "palindrome" {
          "{@table.cell_text(entry, field)}"
        } else if @ledger.first_where(it => it.machine == entry.machine and it.run == entry.run)
            is some(bonus) {
          <button class="plain struck" on.click={@opened = bonus}>
            <span class="thumb"><Coin number={bonus.palindrome} has_legend={false}/></span>
            {wording.brief(bonus.palindrome, room: 20)}
          </button>
        }
      }
    </data_table.Table>
    if @ledger.size > page_size { <data_table.Footer class="pages" table={@table}/> }
    if @opened is some(bonus) { <Specimen bonus={bonus} on.close={@opened = none}/> }
  </section>
}

view Specimen(bonus: Bonus, on.close) {
  <dialog.Dialog class="specimen" aria-label="A struck coin" on.close={on.close()}>
    <div class="large"><Coin number={bonus.palindrome}/></div>
    <p class="story">
      "Machine {bonus.machine + 1} struck this from {wording.brief(bonus.seed, room: 20)} in {wording.steps(bonus.steps)}, "
      "for {wording.gems(bonus.gems())}."
    </p>
    <EveryDigit number={bonus.palindrome} label="The palindrome"/>
    <footer><button autofocus on.click={on.close()}>"Close"</button></footer>
  </dialog.Dialog>
}

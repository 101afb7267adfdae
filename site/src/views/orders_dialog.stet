// The form in which a machine's orders are edited together.
import widgets/dialog
import ../game
import ../moves
import ../order_form { BadEntry, Draft, Field, Problem }
import ../orders { lowest_limit }
import ../shop { max_machines }
import ../wording

pub view OrdersDialog(on.close) {
  var draft = Draft.of(game.orders)
  var bad: BadEntry? = none
  live longest = game.mint.workshop.longest_seed()

  fn save() {
    orders = @draft.read(@longest) catch found {
      @bad = found
      Window.focus("order-{found.field.name}")
      return
    }

    moves.set_orders(orders)
    on.close()
  }

  <dialog.Dialog aria-label="Orders for machine {game.selected + 1}" on.close={on.close()}>
    <form on.submit={save()} on.input={@bad = none}>
      <h2>"Orders for machine {game.selected + 1}"</h2>
      <fieldset>
        <legend>"Buy up to"</legend>
        <div class="wares">
          <Entry field={:absorbers} label="Absorbers" typed={edit @draft.absorbers} bad={@bad}/>
          <Entry field={:swappers} label="Swappers" typed={edit @draft.swappers} bad={@bad}/>
          <Entry field={:machines} label="Machines" typed={edit @draft.machines} bad={@bad}/>
        </div>
        <Refusal fields={[:absorbers, :swappers, :machines]} bad={@bad}/>
        <small>"It buys while the mint has fewer, and only when that leaves a palindrome."</small>
      </fieldset>
      <div>
        <Entry field={:limit} label="Give up at (digits)" typed={edit @draft.limit} bad={@bad}/>
        <Refusal fields={[:limit]} bad={@bad}/>
        if @draft.is_limit_reached(game.balance.length()) {
          <p class="alert warning" role="alert">
            "This balance already has {wording.digits(game.balance.length())}, "
            "so this limit can melt it on the machine's next beat."
          </p>
        }
        <small>
          "It melts a balance this long, unless the forecast shows that it would pay without you."
        </small>
      </div>
      <div>
        <div class="starts">
          <Entry field={:start} label="Start from" typed={edit @draft.start} bad={@bad}/>
          <Entry field={:count_to} label="Count up to" typed={edit @draft.count_to} bad={@bad}/>
        </div>
        <Refusal fields={[:start, :count_to]} bad={@bad}/>
        <small>
          if @longest > 0 {
            "Later runs start from the first number. With a second, they count up to it and go round again. "
            "Your engraver cuts {wording.digits(@longest)}."
          } else {
            "This order needs the engraver, from the workshop."
          }
        </small>
      </div>
      <footer>
        <button type="button" on.click={on.close()}>"Cancel"</button>
        <button class="primary">"Save"</button>
      </footer>
    </form>
  </dialog.Dialog>
}

view Entry(field: Field, label: Str, edit typed: Text, bad: BadEntry?) {
  <label>
    {label}
    <input
      id="order-{field.name}"
      inputmode="numeric"
      autocomplete="off"
      placeholder="Off"
      aria-invalid={bad?.field == field}
      value={edit @typed}
    />
  </label>
}

// The reason for a refusal, if it's about one of these fields.
view Refusal(fields: [Field], bad: BadEntry?) {
  if bad is some(entry) and fields.has(entry.field) {
    <p class="danger" role="alert">{explain(entry.problem, game.mint.workshop.longest_seed())}</p>
  }
}

fn explain(problem: Problem, longest_seed: Int) -> Text {
  match problem {
    :not_a_count => "Use only the digits 0 to 9, or leave it blank."
    :too_large => "That's more than the Clerk can count."
    :too_many_machines => "The mint has room for {max_machines} machines at most."
    :limit_too_low => "The limit has to be {lowest_limit} digits or more."
    :bad_seed(:too_long) if longest_seed == 0 =>
      "You need the engraver to start from a number of your own."
    :bad_seed(found) => wording.seed_problem(found, longest_seed)
    :start_reaches_limit(limit) =>
      "The starting number has to be shorter than the limit of {wording.digits(limit)}."
    :count_without_start => "A count needs a number to start from."
    :count_not_upward => "The number to count up to has to be larger than the one to start from."
  }
}

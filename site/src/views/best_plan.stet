// The best set of switches, beside the choices that it keeps.
import locale
import time { Date }
import worker
import widgets/toasts
import ../planning
import ../rules/board { Board }
import ../rules/brief { Brief, Goal, Scope, read_limit }
import ../rules/mistake { Mistake }
import ../rules/product { Stage }
import ../rules/proposal { Proposal }
import ../rules/search { most_for_exact }
import ../session
import ./candidates { Candidates }
import ./figures { LostTiers, Signed, Span }

data Question { board: Board, brief: Brief, at_most: Text, today: Date }
type Answer = found(Proposal) | refused(Mistake)

pub view BestPlan(on.act) {
  var answered: Question? = none
  var answer: Answer? = none

  live question = Question {
    board: session.board,
    brief: planning.brief,
    at_most: planning.at_most,
    today: session.today,
  }

  live is_working = @answered != @question

  // Hundreds of open cards take seconds, and the buyer can go on choosing meanwhile.
  task find_answer {
    restart on @question

    asked = copy @question
    @answer = (await worker.run(() => asked.answer())) else asked.answer()
    @answered = asked
  }

  <div class="planner">
    <Choices/>
    <section class="panel proposal" aria-label="The plan">
      <header>
        <h2>"The plan"</h2>
        <small class="muted" role="status">
          if @is_working { "Working it out…" }
        </small>
      </header>
      <div class="answer" aria-busy={@is_working}>
        match @answer {
          some(:found(proposal)) => <Found
            proposal={proposal}
            is_stale={@is_working}
            on.act={on.act()}
          />
          some(:refused(mistake)) => <p class="alert warning" role="alert">"{mistake}"</p>
          none => {}
        }
      </div>
    </section>
    <section class="panel considered" aria-label="Cards considered">
      <h2>"Cards considered"</h2>
      <Candidates
        cards={if @answer is some(:found(proposal)) { proposal.cards } else { [] }}
        is_stale={@is_working}
      />
    </section>
  </div>
}

fn Question.answer(self) -> Answer {
  limit = read_limit(@at_most) catch mistake { return :refused(mistake) }
  brief = Brief { ..@brief, at_most: limit }
  if Proposal.of(@board, brief, @today) is some(proposal) { return :found(proposal) }
  included = brief.count(@board.products, :include).with_noun("card", "cards")
  :refused(
    Mistake(
      "There's no plan, since you've included {included} and allowed at most {@at_most.trim()}."
    )
  )
}

view Choices() {
  <section class="panel fields" aria-label="Your choices">
    <label>
      "Goal"
      <select aria-label="Goal" value={planning.brief.goal} on.change={planning.set_goal(value)}>
        for goal in Goal.all key goal { <option value={goal.name}>{goal.label}</option> }
      </select>
    </label>
    <label>
      "Cards"
      <select aria-label="Cards" value={planning.brief.scope} on.change={planning.set_scope(value)}>
        for scope in Scope.all key scope { <option value={scope.name}>{scope.label}</option> }
      </select>
    </label>
    <label>
      "At most"
      <input
        aria-label="At most"
        inputmode="numeric"
        placeholder="Any number"
        value={planning.at_most}
        on.input={planning.set_at_most(value)}
      />
      <small>"New switches, counting those included"</small>
    </label>
  </section>
}

view Found(proposal: Proposal, is_stale: Bool, on.act) {
  live picked = proposal.picked()

  if not proposal.is_exact {
    <p class="alert warning" role="status">
      <span>
        <b>"This may not be the best plan."</b>
        " To be sure, include or leave out cards until at most {most_for_exact} are open."
      </span>
    </p>
  }
  <p class="plan-gain">
    <Signed amount={proposal.gain}/>
    <small>"gain over the board as it stands, for {proposal.brief.goal.label.lower_ascii()}"</small>
  </p>
  <h3>"The whole board's total, with this plan"</h3>
  <div class="spans">
    <Span title="This year" saving={proposal.this_year}/>
    <Span title="Three years" saving={proposal.three_years}/>
  </div>
  <LostTiers losses={proposal.losses}/>
  if @picked.is_empty() {
    <p>"The plan is to switch nothing more."</p>
  } else {
    <Actions proposal={proposal} is_stale={is_stale} on.act={on.act()}/>
    <h3>{@picked.size.with_noun("new switch", "new switches")}</h3>
    <ul class="picked">
      for card in @picked key card.product.id {
        <li>
          <b>{card.product.name()}</b>
          if card.product.approval is none { <span class="badge warning">"Needs approval"</span> }
          <span class="day">{locale.date(card.on)}</span>
        </li>
      }
    </ul>
  }
}

view Actions(proposal: Proposal, is_stale: Bool, on.act) {
  fn act(stage: Stage, moved: Int) {
    shown = copy proposal
    session.change(board => {
      if stage == :switched {
        shown.make_switches(edit board)
      } else {
        shown.start_trials(edit board)
      }
    }) catch error {
      toasts.show("{error}", kind: :warning)
      return
    }

    toasts.show("Moved {moved.with_noun("card", "cards")} to {stage.label}.", kind: :success)
    on.act()
  }

  <div class="actions">
    if proposal.is_approved() {
      <button class="primary" disabled={is_stale} on.click={act(:switched, proposal.picked().size)}>
        "Make these switches"
      </button>
    } else {
      if not proposal.untried().is_empty() {
        <button
          class="primary"
          disabled={is_stale}
          on.click={act(:on_trial, proposal.untried().size)}
        >
          "Start the trials"
        </button>
      }
      <small class="muted">
        "Half a plan can lose money, so its switches wait for every approval."
      </small>
    }
  </div>
}

// The bar under the board, which says how the game stands and has its buttons.
import icons { Icon }
import ./game { Game }
import ./play
import ./words

// A hint only shows while the game is the one that it was given for.
type GivenHint { game: Game, text: Text }

var hint: GivenHint? = none

live advice: Text? = if @hint is some(hint) and hint.game == play.game { hint.text } else { none }

pub live can_hint = not play.game.is_over() and not play.game.puzzle.chimneys.rings.is_empty()

pub fn give_hint() {
  if not @can_hint { return }
  text = words.hint(play.game, play.level.par, is_full: @advice is not none)
  @hint = GivenHint { game: play.game, text }
}

pub view Controls() {
  <div class="controls">
    <Report/>
    <div class="plan-tools">
      <button class="small" disabled={play.game.bookings().is_empty()} on.click={play.clear_plan()}>
        "Clear plan"
      </button>
      <Nudges/>
    </div>
    <div class="buttons">
      <Tool
        label="Undo"
        icon={icons.undo_2}
        disabled={not play.history.can_undo()}
        on.click={play.undo_step()}
      />
      <Tool
        label="Redo"
        icon={icons.redo_2}
        disabled={not play.history.can_redo()}
        on.click={play.redo_step()}
      />
      <Tool label="Start over" icon={icons.rotate_ccw} on.click={play.start_over()}/>
      <Tool label="Hint" icon={icons.lightbulb} disabled={not @can_hint} on.click={give_hint()}/>
      <button class="run" disabled={play.game.is_over()} on.click={play.run_or_pause()}>
        if play.run.running {
          <Icon name={icons.pause}/> "Pause"
        } else {
          <Icon name={icons.play}/> "Run"
        }
      </button>
      <button class="primary" disabled={play.game.is_over()} on.click={play.hop()}>"Hop"</button>
    </div>
  </div>
}

// On a phone, a space is narrower than a finger.
view Nudges() {
  live has_no_puff = not play.game.can_move(play.chosen_turn)

  <div class="nudges">
    <Tool
      label="Move the puff left"
      icon={icons.chevron_left}
      disabled={@has_no_puff}
      on.click={play.nudge_puff(-1)}
    />
    <Tool
      label="Move the puff right"
      icon={icons.chevron_right}
      disabled={@has_no_puff}
      on.click={play.nudge_puff(1)}
    />
  </div>
}

view Report() {
  <p class="report" role="status" class.good={play.game.arrival() is not none}>
    match play.game.outcome() {
      :under_way => {
        <strong>{words.outlook(play.game)}</strong>
        <span class.advice={@advice is not none}>
          {@advice else words.puff(play.game, play.chosen_turn)}
        </span>
      }
      :arrived => <strong>"All trains arrived together!"</strong>
      :out_of_turns => {
        <strong>"That was the last turn."</strong>
        <span>"Go back to an earlier one, or start over."</span>
      }
    }
  </p>
}

pub view Tool(label: Str, icon: icons.Drawing, ...button) {
  <button class="ghost icon" aria-label={label} data-tip={label} ...><Icon name={icon}/></button>
}

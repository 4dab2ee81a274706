// The words and buttons around the picture.
import icons { Icon }
import ./gossip
import ./prompt
import ./repeats
import ./session
import ./timeline { Step }
import ./victory { NextStreet, Verdict }

pub view Heading() {
  <section class="heading">
    <small>{session.location.caption()}</small>
    <h2>{session.puzzle.name}</h2>
    <p>{session.puzzle.intro}</p>
  </section>
}

pub view Tally() {
  live street = session.shown

  <dl class="tally">
    <div class.envious={not @street.is_at_peace()}>
      <dt>"Green"</dt>
      <dd id="green">{@street.green_count()}</dd>
    </div>
    <div><dt>"Moves"</dt><dd id="moves">{session.moves}</dd></div>
    <div><dt>"Par"</dt><dd id="par">{session.puzzle.par()}</dd></div>
    if session.puzzle.street.spare_hedges > 0 {
      <div><dt>"Spare hedges"</dt><dd id="spare">{@street.spare_hedges}</dd></div>
    }
  </dl>
}

pub view Gossip() {
  live stories =
    gossip.stories(session.timeline.so_far(), session.residents, session.timeline.stage())

  <section class="gossip" tabindex="-1">
    <h3>"Heard over the fence"</h3>
    if session.can_put_back { <PutBack/> }
    if @stories.is_empty() {
      <p class="quiet">"Nothing yet, but the curtains are twitching."</p>
    }
    <ol>
      for story in @stories.reversed() {
        <li value={story.number}>
          <div class="deed">
            <p>{story.deed}</p>
            <GossipButton
              aria-label="Strike out move {story.number}"
              on.press={
                session.strike_out(story.number)
                Window.focus("put-back")
              }
            >
              "Strike out"
            </GossipButton>
          </div>
          for i, remark in story.remarks key i {
            <p class="remark {remark.topic.name}">{remark.text}</p>
          }
        </li>
      }
    </ol>
  </section>
}

view PutBack() {
  live left_out = session.moves_left_out

  <div class="put-back">
    <GossipButton
      id="put-back"
      aria-describedby={if @left_out > 0 { "left-out" } else { none }}
      on.press={session.put_back()}
    >
      "Put it back"
    </GossipButton>
    if @left_out > 0 {
      <p id="left-out">
        "{@left_out.with_noun("later move", "later moves")} could no longer be made, and went too."
      </p>
    }
  </div>
}

// A press brings another of these under the pointer or the focus, which a double click or a held
// key mustn't press too.
view GossipButton(children: view(), on.press, ...button) {
  <button
    class="small"
    on.keydown={repeats.ignore_held_key(event)}
    on.click={if repeats.is_first_click(event) { on.press() }}
    ...
  >
    children()
  </button>
}

pub view Toolbar() {
  <div class="toolbar">
    <div role="status" class="prompt">
      if session.is_won and not session.is_link_bad { <Verdict/> } else { {prompt.text()} }
    </div>
    if session.is_ring_waiting {
      <button class="ghost skip" on.click={session.skip_trades()}>
        <Icon name={icons.fast_forward}/>"Skip"
      </button>
    }
    <p id="scene" class="scene-number" aria-live="polite" aria-atomic="true">
      "Scene {session.timeline.scene_number()} of {session.timeline.scene_count()}"
    </p>
    <div class="buttons">
      <StepButton step={:undo}><Icon name={icons.undo_2}/>"Undo"</StepButton>
      <StepButton step={:back}><Icon name={icons.chevron_left}/>"Back"</StepButton>
      <StepButton step={:forward}><Icon name={icons.chevron_right}/>"Forward"</StepButton>
      <StepButton step={:redo}><Icon name={icons.redo_2}/>"Redo"</StepButton>
      if session.is_won {
        <NextStreet/>
      } else {
        <button on.click={session.ask_for_hint()}><Icon name={icons.lightbulb}/>"Hint"</button>
      }
      <button disabled={not session.can_start_over} on.click={session.start_over()}>
        <Icon name={icons.rotate_ccw}/>"Start over"
      </button>
    </div>
  </div>
}

view StepButton(step: Step, children: view()) {
  <button disabled={not session.timeline.can_step(step)} on.click={session.take_step(step)}>
    children()
  </button>
}

// How marks are chosen and added up, wherever they appear.
import icons { Icon }
import ../../src/mark { Mark, Tally }

pub view MarkPicker(topic: Str, chosen: Mark?, label: fn(Mark) -> Text, on.choose: Mark) {
  <div class="segmented picker" role="group" aria-label={topic}>
    for choice in Mark.all key choice {
      <button
        class="is-{choice.name}"
        aria-label="{label(choice)}: {topic}"
        aria-pressed={chosen == choice}
        on.click={on.choose(choice)}
      >
        match choice {
          :needed => <Icon name={icons.hand}/>
          :understood => <Icon name={icons.check}/>
          :can_explain => <Icon name={icons.lightbulb}/>
        }
        {label(choice)}
      </button>
    }
  </div>
}

// What's left of the bar stands for what hasn't been marked.
pub view TallyBar(tally: Tally, out_of: Int) {
  live whole = F64(max(out_of, 1))

  <div class="bar" aria-hidden="true">
    <span class="is-needed" style.width="{100.0 * F64(tally.needed) / @whole}%"></span>
    <span class="is-understood" style.width="{100.0 * F64(tally.understood) / @whole}%"></span>
    <span class="is-can_explain" style.width="{100.0 * F64(tally.can_explain) / @whole}%"></span>
  </div>
}

// How ready a student is, given their mark for each topic.
pub view Progress(marks: List<Mark?>) {
  live tally = Tally {
    needed: marks.count(it => it == :needed),
    understood: marks.count(it => it == :understood),
    can_explain: marks.count(it => it == :can_explain),
  }

  live unmarked = marks.count(it => it is none)

  <div class="progress">
    <TallyBar tally={@tally} out_of={marks.size}/>
    <ul class="legend">
      <li class="is-needed">"{@tally.needed} to learn"</li>
      <li class="is-understood">"{@tally.understood} clear"</li>
      <li class="is-can_explain">"{@tally.can_explain} to offer"</li>
      if @unmarked > 0 { <li>"{@unmarked} unmarked"</li> }
    </ul>
  </div>
}

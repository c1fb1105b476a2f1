// A pair's trades, each drawn as two pieces that fit together.
import ../../src/exam { Topic }
import ../../src/matching { Overlap }
import ../../src/meeting { Trade }
import ./wording { title_list }

pub view Jigsaw(partner: Str, overlap: Overlap, trades: Int) {
  <Pieces
    partner={partner}
    gives={titles(overlap.gives)}
    gets={titles(overlap.gets)}
    trades={trades}
  />
}

// Only these trades are drawn, and the pair's other topics are spares.
pub view ChosenJigsaw(partner: Str, overlap: Overlap, chosen: List<Trade>) {
  <Pieces
    partner={partner}
    gives={titles(chosen_first(overlap.gives, chosen))}
    gets={titles(chosen_first(overlap.gets, chosen))}
    trades={chosen.size}
  />
}

fn chosen_first(topics: [Topic], chosen: [Trade]) -> List<Topic> {
  topics.sorted_by(
    topic => not chosen.any(it => it.host_topic == topic.id or it.guest_topic == topic.id)
  )
}

fn titles(topics: [Topic]) -> List<Text> { topics.map(topic => Text(topic.title)) }

pub view Pieces(partner: Str, gives: List<Text>, gets: List<Text>, trades: Int) {
  <div class="jigsaw">
    <p class="sides" aria-hidden="true">
      <span>"You explain"</span><span>"{partner} explains"</span>
    </p>
    <ul>
      for i in 0..trades {
        <li aria-label="You explain {gives[i]}, and {partner} explains {gets[i]}">
          <span class="give">{gives[i]}</span><span class="get">{gets[i]}</span>
        </li>
      }
    </ul>
    if gives.size > trades {
      <p class="spare">"You could also explain {title_list(gives[trades..])}."</p>
    }
    if gets.size > trades {
      <p class="spare">"{partner} could also explain {title_list(gets[trades..])}."</p>
    }
  </div>
}

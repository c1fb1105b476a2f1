// A pair's trades, each drawn as two pieces that fit together.
import ../../src/exam { Topic }
import ../../src/matching { Overlap }
import ./wording { title_list }

pub view Jigsaw(partner: Str, overlap: Overlap, trades: Int) {
  <Pieces
    partner={partner}
    gives={titles(overlap.gives)}
    gets={titles(overlap.gets)}
    trades={trades}
  />
}

fn titles(topics: [Topic]) -> List<Text> { topics.map(topic => Text(topic.title)) }

pub view Pieces(partner: Str, gives: List<Text>, gets: List<Text>, trades: Int) {
  <div class="jigsaw">
    <p class="sides" aria-hidden="true">
      <span>"You explain"</span><span>"{partner} explains"</span>
    </p>
    <ul>
      for i in 0..trades {
        <li aria-label="You explain {gives[i]}, and {partner} explains {gets[i]}">
          <span class="give">{gives[i]}</span><span class="get">{gets[i]}</span>
        </li>
      }
    </ul>
    if gives.size > trades {
      <p class="spare">"You could also explain {title_list(gives[trades..])}."</p>
    }
    if gets.size > trades {
      <p class="spare">"{partner} could also explain {title_list(gets[trades..])}."</p>
    }
  </div>
}

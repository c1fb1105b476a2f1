// A pair's trades, each drawn as two pieces that fit together.
import locale
import ../../src/matching { Overlap }

pub view Jigsaw(partner: Str, overlap: Overlap, trades: Int) {
  gives = overlap.gives.map(topic => Text(topic.title))
  gets = overlap.gets.map(topic => Text(topic.title))

  <div class="jigsaw">
    <p class="sides" aria-hidden="true">
      <span>"You explain"</span><span>"{partner} explains"</span>
    </p>
    <ul>
      for i in 0..trades {
        <li aria-label="You explain {gives[i]}, and {partner} explains {gets[i]}">
          <span class="give">{gives[i]}</span><span class="get">{gets[i]}</span>
        </li>
      }
    </ul>
    if gives.size > trades {
      <p class="spare">"You could also explain {locale.list(gives[trades..])}."</p>
    }
    if gets.size > trades {
      <p class="spare">"{partner} could also explain {locale.list(gets[trades..])}."</p>
    }
  </div>
}

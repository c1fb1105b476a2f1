// The ranking of classmates, in full and in brief.
import avatar { Avatar }
import ../../src/partners { Partner, Ranking }
import ./jigsaw { Jigsaw }
import ./plan_forms { InviteDialog }

pub view PartnerList(exam_id: Text, ranking: Ranking, on.more) {
  // The dialog isn't in its partner's card, which a classmate's marks can take away at any time.
  var inviting: Partner? = none

  if ranking.total == 0 {
    <p class="empty"><NoPartners ranking={ranking}/></p>
  } else {
    <p class="muted">
      "You can trade with {ranking.total} of your {ranking.classmates.with_noun("classmate", "classmates")}. A trade is one topic taught for one learned."
    </p>
  }
  <ol class="partners">
    for partner in ranking.best {
      <PartnerCard exam_id={exam_id} partner={partner} on.invite={@inviting = partner}/>
    }
  </ol>
  if ranking.best.size < ranking.total {
    <button class="more" on.click={on.more()}>"Show more partners"</button>
  }
  if @inviting is some(chosen) {
    // Their trades aren't known while they're off the list, so the dialog then doesn't say how many
    // fit.
    partner = ranking.best.first_where(it => it.id == chosen.id)
      else Partner { ..chosen, trades: 0 }
    <InviteDialog exam_id={exam_id} partner={partner} on.close={@inviting = none}/>
  }
}

view PartnerCard(exam_id: Text, partner: Partner, on.invite) {
  <li class="card partner">
    <div class="row">
      <Avatar name={partner.name}/>
      <h2>{partner.name}</h2>
      <span class="badge primary end">{partner.trades.with_noun("trade", "trades")}</span>
    </div>
    <Jigsaw partner={partner.name} overlap={partner.overlap} trades={partner.trades}/>
    if partner.open_meeting_id is some(id) {
      <a class="button action" href="/exams/{exam_id}/meetings/{id}">
        "See your plan with {partner.name}"
      </a>
    } else {
      <button class="primary action" on.click={on.invite()}>"Invite {partner.name}"</button>
    }
  </li>
}

pub view BestPartners(ranking: Ranking, on.open) {
  <div class="card stack">
    <h2>"Your best partners"</h2>
    if ranking.total == 0 {
      <p class="muted"><NoPartners ranking={ranking}/></p>
    } else {
      for partner in ranking.best[..min(3, ranking.best.size)] {
        <div class="row best">
          <Avatar name={partner.name}/>
          <strong>{partner.name}</strong>
          <span class="badge primary end">{partner.trades.with_noun("trade", "trades")}</span>
        </div>
      }
      <button class="primary" on.click={on.open()}>"Choose a partner"</button>
    }
  </div>
}

view NoPartners(ranking: Ranking) {
  if ranking.classmates == 0 {
    "You're the first one here. Partners will appear as your classmates join."
  } else {
    "There's no even trade yet. It takes a topic that you can explain to someone, and one that they can explain to you."
  }
}

// Whether enough members are represented.
import ../../src/roll { Headcount }
import ../../src/sheet { Sheet, Standing }
import ./bunch { Bunch }
import ./phrases { standing_label }

pub view QuorumCard(shown: Sheet) {
  live count = shown.headcount

  <div class="card quorum">
    <Bunch count={@count}/>
    <div class="stack">
      <QuorumBar count={@count}/>
      <dl>
        <Figure standing={:in_person} members={@count.in_person}/>
        <Figure standing={:by_proxy} members={@count.by_proxy}/>
        <Figure standing={:unrepresented} members={@count.members - represented(@count)}/>
      </dl>
      <p class="muted terms">
        "Quorum: {shown.terms.quorum.label.lower_ascii()}. "
        <span>
          "Each person may carry {shown.terms.limit.with_noun("proxy", "proxies")} besides their own vote."
        </span>
      </p>
    </div>
  </div>
}

pub view QuorumBar(count: Headcount) {
  live missing = count.needed - represented(count)

  <div class="stack tight">
    <div class="row spread" role="status">
      <h2>"{represented(count)} of {count.members} members represented"</h2>
      if count.has_quorum {
        <span class="badge success verdict">"Quorum reached"</span>
      } else {
        <span class="badge warning verdict">"{@missing} more needed for a quorum"</span>
      }
    </div>
    <div class="bar">
      <span class="in_person" style.width="{percent(count.in_person, count)}%"></span>
      <span class="by_proxy" style.width="{percent(count.by_proxy, count)}%"></span>
      <small class="threshold" style.left="{percent(count.needed, count)}%">
        "Quorum {count.needed}"
      </small>
    </div>
  </div>
}

view Figure(standing: Standing, members: Int) {
  <div>
    <dt class="standing {standing.name}">{standing_label(standing)}</dt><dd>"{members}"</dd>
  </div>
}

pub fn represented(count: Headcount) -> Int { count.in_person + count.by_proxy }

fn percent(part: Int, count: Headcount) -> F64 {
  if count.members == 0 { 0.0 } else { F64(1000 * part / count.members) / 10.0 }
}

// Confirming several decisions with one note.
import tasks
import server/scenarios { TestClient, kill, start }
import ./decisions
import ./main { play }
import ./team { a, confirmations, d, to_recheck }
import ./review

with scenarios

test "each chosen decision gets one confirmation, which accepts its own changed grounds" {
  play(() => {
    shop = team.many_to_recheck()
    team.decide(shop.bo, "Refund by card", [d(5), d(1)])
    team.restate(shop.ann, 1, "Count by shelf", [a(1)])
    team.restate(shop.ann, 5, "Ship two parcels", [d(1)])
    team.confirm(shop.bo, 4, note: "Yes", also: [7, 2, 7, 4])
    kill()
    start([])
    for number in [2, 4] {
      expect confirmations(shop.ann, number) == ["Bo accepted D1.3: Yes"]
    }

    expect confirmations(shop.ann, 7) == ["Bo accepted D5.2 D1.3: Yes"]
    expect confirmations(shop.ann, 3).is_empty() and to_recheck(shop.ann) == "D3"

    team.restate(shop.ann, 1, "Count by bin", [a(1)])
    expect to_recheck(shop.ann) == "D2 D3 D4 D5 D7"
  })
}

test "nobody confirms another's decision along with their own" {
  play(() => {
    ann = team.many_to_recheck().ann
    expect team.confirm(ann, 5, also: [2]) fails e and e.kind is :forbidden
    expect to_recheck(ann) == "D2 D3 D4 D5"
  })
}

type Mishap = shaken | withdrawn | confirmed | restated | ground_restated

test "if anything has become of the last that was chosen, it's named, and none is confirmed" {
  play(() => {
    (shop, mishap) = (team.many_to_recheck(), each(Mishap.all))
    team.decide(shop.bo, "Refund by card", [d(1), d(5), a(2)])
    team.restate(shop.ann, 1, "Count by shelf", [a(1)])
    late = team.confirming(shop.bo, 2, note: "Late", also: [3, 7])
    match mishap {
      :shaken => team.rule(shop.architect, 2, :is_false)
      :withdrawn => team.withdraw(shop.bo, 7)
      :confirmed => team.confirm(shop.bo, 7)
      :restated => team.restate(shop.bo, 7, "Refund in cash", [d(1)])
      :ground_restated => team.restate(shop.ann, 5, "Ship two parcels", [d(1)])
    }

    expect shop.bo.send(late) fails e and e.message.starts_with("D7")
    expect to_recheck(shop.bo).starts_with("D2 D3 D4")
    for number in 1..=7 {
      expect not confirmations(shop.bo, number).any(it => it.contains("Late"))
    }
  })
}

test "of two forms that overlap and are sent at once, one is saved whole and the other not at all" {
  play(() => {
    bo = team.many_to_recheck().bo
    forms = [team.confirming(bo, 2, also: [3]), team.confirming(bo, 4, also: [3])]
    replies = simulate(only: [], () => tasks.map_index(2, i => bo.post_call(forms[i])))
    expect replies.count(reply => reply.status() == 200) == 1 and confirmations(bo, 3).size == 1
    expect to_recheck(bo) == if replies[0].status() == 200 { "D4 D5" } else { "D2 D5" }
  })
}

test "whatever fails as they're saved, all are confirmed or none is" {
  play(() => {
    bo = team.many_to_recheck().bo
    form = team.confirming(bo, 2, also: [3, 4])
    reply = simulate(() => bo.post_call(form))
    counts = [2, 3, 4].map(number => Int(confirmations(bo, number).size))
    expect counts == [1, 1, 1] or (counts == [0, 0, 0] and reply.end is not :status(200))
  })
}

// ## Which are listed

fn listed(who: TestClient, number: Int) -> List<Int> {
  who.send(Server.decisions.one(number, with_also: true)).also.listed.map(it => it.recheck.number)
}

test "only its author's other decisions to recheck are listed, and only for them" {
  play(() => {
    shop = team.many_to_recheck()
    expect listed(shop.bo, 2) == [3, 4] and listed(shop.bo, 4) == [2, 3]
    expect listed(shop.ann, 5).is_empty() and listed(shop.ann, 2).is_empty()
    team.rule(shop.architect, 3, :is_false)
    expect listed(shop.bo, 2) == [4]
  })
}

test "a decision is listed only if the same ground has changed for both" {
  play(() => {
    shop = team.many_to_recheck()
    team.decide(shop.ann, "Count by site", [a(2)])
    team.decide(shop.bo, "Order by site", [d(7)])
    team.restate(shop.ann, 7, "Count by shelf", [a(2)])
    expect shop.bo.send(Server.review.waiting_count()) == 4 and listed(shop.bo, 2) == [3, 4]

    // D9 rests on D1 too, but on its latest wording.
    team.decide(shop.bo, "Refund by site", [d(1), d(7)])
    team.restate(shop.ann, 7, "Count by bin", [a(2)])
    expect listed(shop.bo, 2) == [3, 4] and listed(shop.bo, 9) == [8]
  })
}

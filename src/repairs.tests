import tasks
import server/scenarios { kill, start }
import ./main { play }
import ./workshop { joined, look_at, mend, mend_new, repairs_seen, seen_by, wheelchair }

test "of three people who log a repair of one item at once, just one succeeds" with scenarios {
  play(() => {
    crew = ["ann", "bo", "di"].map(name => joined(name))
    id = crew[0].send(Server.equipment.book_in(wheelchair("WC-1"), "Flat tyre"))
    simulate(only: [], () => {
      replies = tasks.map_index(3, i => crew[i].post_call(Server.repairs.log(id, "New tube")))
      expect replies.count(reply => reply.contains("already waiting for inspection")) == 2
    })

    expect repairs_seen(crew[0], id).size == 1
  })
}

test "a repair is logged once, even if it's sent again after the server is killed" with scenarios {
  play(() => {
    ann = joined("ann")
    same_call = ann.with_header("idempotency-key", "k1")
    id = mend_new(same_call, "WC-1")
    kill()
    start([])
    expect mend_new(same_call, "WC-1") == id
    expect repairs_seen(ann, id).map(repair => repair.status) == [:waiting]
  })
}

test "only its repairer can reword or withdraw a repair" with scenarios {
  play(() => {
    (ann, bo) = (joined("ann"), joined("bo"))
    id = mend_new(ann, "WC-1")
    rewording = Server.repairs.reword(id, Edit.of("New tube", "New tube and rim tape"))
    expect bo.send(rewording) fails e and e.message == "That isn't your repair."
    _ = ann.send(rewording)
    expect repairs_seen(bo, id)[0].work == "New tube and rim tape"

    withdrawal = Server.repairs.withdraw(seen_by(ann, id))
    expect bo.send(withdrawal) fails e and e.message == "That isn't your repair."
    ann.send(withdrawal)
    expect look_at(bo, id).stage is :needs_repair

    // A late copy of the withdrawal doesn't take her next repair with it.
    mend(ann, id)
    expect ann.send(withdrawal) fails e and e.code == "changed_elsewhere"
  })
}

import ./grid { Repeat }
import ./model
import ./samples { setup_of }

fn limits_of(ends: Int, picks: Int, shafts: Int, treadles: Int) -> Limits {
  Limits { repeat: Repeat { ends, picks }, shafts, treadles, float: 3 }
}

test "with no set-up, every weave is offered as the catalog has it" {
  offer = Offer(limits_of(4, 4, shafts: 3, treadles: 4), none)
  expect offer.count() == offer.catalog.count() and offer.all().size == offer.count()
  for at, each in offer.all() {
    expect each.number == at + 1 and offer.catalog.weave(at + 1) == each.grid
  }
}

test "a straight threading weaves all 248 of the 4x4 weaves, each as it's usually drawn" {
  limits = limits_of(4, 4, shafts: 4, treadles: 6)
  offer = Offer(limits, setup_of("1234", ""))
  expect offer.count() == 248 and offer.all() == Offer(limits, none).all()
}

test "a set-up is offered the weaves that the model can weave on it, under their usual numbers" {
  set_time_limit(120s)
  (ends, picks) = each((4, 4), (4, 3), (3, 4), (2, 5))
  (threading, tie_up, treadles) = each(
    ("1232", "", 3),
    ("1233", "", 4),
    ("123432", "", 6),
    ("124", "", 4),
    ("1234", "12/23/34/41/13/24", 6),
    ("4212", "1/24/14/2", 4),
  )
  limits = limits_of(ends, picks, shafts: 4, treadles: treadles)
  modeled = model.setup(threading, tie_up)
  expected = Offer(limits, none).all().filter_map(usual => {
    cloth = try modeled.shown(model.parsed("{usual.grid}"), treadles)
    (usual.number, model.written(cloth))
  })

  offer = Offer(limits, setup_of(threading, tie_up))
  expect offer.all().map(each => (each.number, "{each.grid}")) == expected
  expect offer.count() == expected.size
}

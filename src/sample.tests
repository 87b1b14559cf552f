// A whole neighborhood, with one of each thing that the screens can show. It's for screenshots too.
import calls { Edit }
import server/scenarios { TestClient }
import ../share/details { Contact, Details }
import ./account { signed_in }
import ./door_calls
import ./helpers { away, february, in_march, knock, march, visit }
import ./people { invited }
import ./pledges
import ./residents
import ./roles { Role }

pub data Neighborhood { grace: TestClient, priya: TestClient, edith: TestClient, edith_id: Text }

fn member(first_name: Str, surname: Str, role: Role) -> (TestClient, Text) {
  (client, id) = invited(first_name, role)
  contact = Contact {
    name: "{first_name} {surname}",
    phone: "555 01{surname.size}{first_name.size}",
  }

  _ = client.send(Server.account.change_contact(Edit.of(Contact { name: first_name }, contact)))
  (client, id)
}

pub fn neighborhood() -> Neighborhood {
  (grace, _) = member("Grace", "Okafor", :coordinator)
  (tom, _) = member("Tom", "Reyes", :volunteer)
  (priya, priya_id) = member("Priya", "Nair", :volunteer)
  (sam, _) = member("Sam", "Lindqvist", :volunteer)
  member("Noor", "Haddad", :resident).0.send(Server.account.offer_to_volunteer())

  (edith, edith_id) = member("Edith", "Marsh", :resident)
  note = "Afternoons are best. Ring twice, as I'm slow on the stairs."
  edith.send(Server.residents.ask_for_visits(Details {
    name: "Edith Marsh",
    address: "4 Mill Lane",
    phone: "555 0142",
    note,
    interval: 5,
  }))

  walter = added(grace, "Walter Kowalski", "19 Orchard Road, Flat 2", 7)
  mei = added(grace, "Mei Lin Chen", "31 Chapel Street", 4)
  arthur = added(grace, "Arthur Bell", "8 The Green", 7)
  rosa = added(grace, "Rosa Alvarez", "12 Mill Lane", 10)
  _ = added(grace, "Ibrahim Saleh", "2 Station Approach", 7)
  grace.send(Server.residents.pause(added(grace, "Dorothy Price", "27 Orchard Road", 14)))

  (wilf, wilf_id) = helpers.resident("Wilf")
  wilf.send(Server.residents.pause(wilf_id))
  grace.send(Server.people.set_disabled(wilf_id, true))

  for day in [19, 23, 27] { tom.send(visit(edith_id, february(day))) }
  priya.send(knock(edith_id, february(27)))
  tom.send(visit(mei, february(24)))
  for id in [mei, copy rosa] { priya.send(visit(id, february(28))) }
  priya.send(visit(walter, february(20)))
  priya.send(Server.door_calls.log(walter, february(27), :no_answer, "The curtains were drawn."))
  for id in [arthur, rosa] { sam.send(visit(id, february(25))) }

  tom.send(away(march(8), march(22)))
  priya.send(away(march(18), march(23)))
  sam.send(away(march(27), march(31)))
  sam.send(Server.pledges.make(edith_id, march(12)))
  priya.send(Server.pledges.make(walter, march(1)))
  grace.send(Server.pledges.ask(edith_id, in_march(priya_id, [14, 17])))

  // Sam has only been to Hugh as a stand-in, so Hugh's cover is thin.
  hugh = added(grace, "Hugh Pritchard", "6 Chapel Street", 6)
  tom.send(visit(hugh, february(22)))
  sam.send(Server.pledges.make(hugh, march(1)))
  sam.send(visit(hugh, march(1)))
  Neighborhood { grace, priya, edith, edith_id }
}

fn added(coordinator: TestClient, name: Str, address: Str, interval: Int) -> Text {
  coordinator.send(Server.residents.add(Details { name, address, interval }))
}

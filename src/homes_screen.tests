import test_tabs { css }
import server/scenarios { wait }
import ../share/levels
import ./homes
import ./main { play }
import ./people
import ./helpers/accounts { invited, joined, signed_in, warden }
import ./helpers/readings { read_gauge }
import ./helpers/villages {
  Absence, Village, add_mill_cottage, ask_for_code, change_home, set_absent, village_with_una,
}

with scenarios, test_tabs

test "a householder adds a home, changes its wardens and its code, and removes it" {
  play(() => {
    _ = (warden("tom"), warden("una"))
    tab = joined("ann").open_tab("/homes")
    tab.click("Add your home")
    tab.type("Address", "Mill Cottage")
    tab.type(css("[inputmode=decimal]"), "2.1")
    tab.click("tom")
    tab.type(css("[name=code]"), "4821")
    tab.click("Add home")
    expect tab.texts(css(".facts dd")) == ["2.10 m", "tom", "1 March 2027"]

    wait(24h)
    tab.click("Edit Mill Cottage")
    tab.click("tom")
    tab.click("una")
    tab.click("Save")
    tab.click("Change code for Mill Cottage")
    expect tab.is_visible(
      "Many boxes take their digits in any order, so a new code needs different digits."
    )
    tab.type(css("[name=code]"), "4821")
    tab.click("Save code")
    expect tab.is_visible("That's the code that's already saved.")
    tab.type(css("[name=code]"), "7350")
    tab.click("Save code")
    expect tab.texts(css(".facts dd")) == ["2.10 m", "una", "2 March 2027"]

    tab.click("Edit Mill Cottage")
    tab.click("Remove this home")
    tab.click("Remove it")
    expect tab.address() == "/homes" and tab.is_visible("Add your home")
  })
}

table explanation(badge: Str) -> Str {
  "Locked" => "Nobody can see your code until a reading reaches 2.00 m."
  "Easing" => "The latest reading was below 2.00 m. One more like it will lock your code again."
  else     => "The river has reached 2.00 m, so your wardens can see your code."
}

test "an owner watches their home open and lock as the readings come in" {
  play(() => {
    (ann, (tom, tom_id)) = (joined("ann"), invited("tom", :warden))
    _ = add_mill_cottage(ann, [tom_id])
    tab = ann.open_tab("/homes")
    steps: List<(levels.Level, Text)> = [
      (1.99, "Locked"), (2.00, "Threatened"), (1.99, "Easing"), (2.30, "Threatened"),
      (1.90, "Easing"), (1.95, "Locked"),
    ]

    for (level, badge) in steps {
      read_gauge(tom, [level])
      wait(15s)
      expect tab.texts(css(".home .badge")) == [badge] and tab.is_visible(explanation(badge))
    }
  })
}

test "a threatened home with no wardens doesn't say that they can see its code" {
  play(() => {
    (Village { ann, mill, .. }, una) = village_with_una()
    read_gauge(una, [2.10])
    change_home(ann, mill, home => home.warden_ids.clear())
    expect ann.open_tab("/homes").is_visible("The river has reached 2.00 m.")
  })
}

test "an owner is told that their wardens can see the code exactly if one of them gets it" {
  choices = [none] + Absence.all.map(it => some(it))
  absences = [("tom", each(choices)), ("una", each(choices))]
  play(() => {
    (it, una) = village_with_una()
    read_gauge(una, [2.10])
    for (name, choice) in absences {
      if choice is some(absence) { set_absent(it, name, absence, true) }
    }

    could_see = [it.tom, una].any(client => ask_for_code(client, it.mill) == "4821")
    tab = it.ann.open_tab("/homes")
    expect tab.is_visible(explanation("Threatened")) == could_see
    expect tab.is_visible("The river has reached 2.00 m.") != could_see
  })
}

test "an owner is warned when their only warden stands down, and can untick them" {
  play(() => {
    (ann, (_, tom_id)) = (joined("ann"), invited("tom", :warden))
    id = add_mill_cottage(ann, [tom_id])
    signed_in("admin").send(Server.people.set_role(tom_id, :householder))
    tab = ann.open_tab("/homes")
    expect tab.is_visible("Nobody could get in during a flood. Choose a warden you trust.")
    tab.click("Edit Mill Cottage")
    tab.click("A former warden")
    tab.click("Save")
    expect ann.send(Server.homes.one(id)).details.warden_ids.is_empty()
  })
}

test "an owner is warned of a level that the river has reached, and their device keeps no code" {
  play(() => {
    read_gauge(warden("tom"), [0.90])
    tab = joined("ann").open_tab("/homes/new")
    tab.type("Address", "Mill Cottage")
    tab.type(css("[inputmode=decimal]"), "0.91")
    expect not tab.has_text(css("form"), "The river is already that high")
    tab.type(css("[inputmode=decimal]"), "0.90")
    expect tab.has_text(css("form"), "The river is already that high")

    tab.type(css("[name=code]"), "4821")
    wait(5s)
    tab.reload()
    expect tab.value(css("[name=code]")) == "" and not tab.screen().contains("4821")
  })
}

const at_once = "your wardens would be able to see your code at once"

test "an owner is warned of a level that only the reading before the latest reached" {
  play(() => {
    read_gauge(warden("tom"), [2.10, 1.90])
    tab = joined("ann").open_tab("/homes/new")
    tab.type(css("[inputmode=decimal]"), "2.00")
    expect tab.has_text(css("form"), at_once)
  })
}

test "a home's form warns exactly when saving it would open the home" {
  histories: List<List<levels.Level>> = [
    [],
    [2.00],
    [1.90, 2.00],
    [2.00, 1.90],
    [2.10, 1.90, 2.00],
    [2.10, 2.00, 1.90],
  ]
  readings = histories[each(0..histories.size)]
  play(() => {
    read_gauge(warden("tom"), readings)
    ann = joined("ann")
    (id, tab) = (add_mill_cottage(ann, []), ann.open_tab("/homes/new"))
    tried: List<levels.Level> = [0.00, 1.90, 1.91, 2.00, 2.01, 2.10, 2.11]
    for level in tried {
      tab.type(css("[inputmode=decimal]"), "{level}")
      change_home(ann, id, home => { home.level = level })
      is_open = ann.send(Server.homes.mine())[0].danger is not :clear
      expect tab.has_text(css("form"), at_once) == is_open
    }
  })
}

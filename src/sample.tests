import test_tabs { css }
import server/scenarios { TestClient, anonymous, checkpoint }
import ./account { mailed_code, signed_in }
import ./main { play }
import ./people
import ./reset

with scenarios

// Loads the sample factory, and returns the admin.
pub fn with_sample() -> TestClient {
  admin = signed_in("admin")
  admin.send(Server.sample.load())
  admin
}

// Signs in as one of the sample's operators, in the way that README.md describes.
pub fn sample_operator(name: Str) -> TestClient {
  (admin, since) = (signed_in("admin"), checkpoint())
  person = sample_data.operators.first_where(it => it.email == "{name}@example.com")
    else panic("they aren't in the sample")
  admin.send(Server.people.invite(person.name, person.email, :operator))
  anonymous().send(Server.reset.set_password(mailed_code(name, since), "a-password"))
  signed_in(name)
}

test "the sample loads once, and one of its operators can be tried" {
  play(() => {
    expect with_sample().send(Server.sample.load()) fails e and e.message.contains("no stations")
    posts = sample_operator("ana.souza").send(Server.training.mine()).posts
    expect posts.map(post => "{post.station.name}: {post.progress.standing.name}")
      == ["Emulsion mixer: suspended", "Bottle filler: to_read", "Weighing booth: qualified"]
  })
}

test "the example in README.md goes as it says" with test_tabs {
  play(() => {
    tab = signed_in("admin").open_tab("/")
    tab.click("Load a sample factory")
    tab.click("Load it")
    expect tab.is_visible("5 of 5 cleared")

    tab.click("Procedures")
    tab.click("Bottle filler")
    tab.click("Write a revision")
    expect tab.is_checked("Step 6 is critical")
    tab.type("Step 6", tab.value("Step 6").replace("200 g", "205 g"))
    tab.click("Save and review")
    expect tab.is_visible("5 people lose their qualification.")
    tab.click("Publish revision 3")

    tab.click("Board")
    expect tab.is_visible("Nobody is cleared to run Bottle filler.")
    tab.click("Camila Araújo, Bottle filler: Suspended")
    step = "Weigh 5 bottles every 30 minutes, and stop if any is under"
    expect tab.texts(css(".step-text, .old-text")) == ["{step} 205 g.", "Before: {step} 200 g."]
    expect tab.texts(css(".step-tags > *")) == ["Reworded", "Critical change"]

    tab.click("Watched: {step} 205 g.")
    tab.click("Record 1 demonstration")
    expect tab.texts(css(".verdict strong")) == ["Up to date"]
    tab.click("Board")
    expect tab.is_visible("1 of 5 cleared")

    anas = sample_operator("ana.souza").open_tab("/")
    expect anas.texts(css(".post-card.is-suspended :is(h2, strong)"))
      == ["Emulsion mixer", "Do not run", "Bottle filler", "Do not run"]
  })
}

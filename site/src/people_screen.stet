// The baker's list of accounts. For anyone else the query is refused, and they get the error page.
import widgets/dialog
import ../../src/people { Person }
import ../../src/roles { Role }
import ./layout { Field, Shell }

const bakers_powers = "A baker sees and decides every request, and can demote or disable you."

view PeopleScreen() at "/people" in Shell {
  live everyone = await Server.people.list()

  <title>"People"</title>
  <h1>"People"</h1>
  <ul class="list">
    for person in @everyone { <PersonRow person={person}/> }
  </ul>
  <h2>"Invite someone"</h2>
  <form
    class="card"
    on.submit={
      await Server.people.invite(form)
      form.reset()
    }
  >
    <Field label="Their name" name="name" required autocomplete="off"/>
    <Field label="Their email" name="email" type="email" required autocomplete="off"/>
    <label>
      "Their role"
      <select name="role">
        for role in Role.all key role {
          <option value={role}>{role.name}</option>
        }
      </select>
    </label>
    <p class="muted">{bakers_powers}</p>
    <button class="primary">"Invite"</button>
  </form>
}

view PersonRow(person: Person) {
  fn give_role(role: Role) {
    if role is :baker
        and not await dialog.confirm(
          "Make {person.name} a baker?",
          detail: bakers_powers,
          accept: "Make them a baker",
        ) {
      return
    }

    await Server.people.set_role(person.id, role)
  }

  fn toggle_disabled() {
    is_disabling = not person.is_disabled
    if is_disabling {
      count = await Server.people.count_to_decline(person.id)
      detail: Text = "This declines {count.with_noun("request", "requests")} of theirs, and sends no mail. They won't be able to sign in."
      if not await dialog.confirm(
        "Disable {person.name} ({person.email})?",
        detail: detail,
        accept: "Disable them",
        is_destructive: true,
      ) {
        return
      }
    }

    await Server.people.set_disabled(person.id, is_disabling)
  }

  <li tabindex="-1">
    <div>
      "{person.name} ({person.email})"
      <small>
        {person.role.name}
        if person.is_invited { ", invited" }
      </small>
    </div>
    if person.may_change {
      for role in Role.all.filter(it => it != person.role) key role {
        <button aria-label="Make {person.email} {role.name}" on.click={await give_role(role)}>
          "Make {role.name}"
        </button>
      }
      verb = if person.is_disabled { "Enable" } else { "Disable" }
      <button aria-label="{verb} {person.email}" on.click={await toggle_disabled()}>{verb}</button>
      if person.is_invited {
        <button
          aria-label="Delete {person.email}"
          on.click={await Server.people.withdraw(person.id)}
        >
          "Delete"
        </button>
      }
    }
  </li>
}

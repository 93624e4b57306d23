import system
import server/rules
import ../people

test "a start catches up with the accounts that an earlier build disabled"
    with Fs, Disk, FileInfo, FileControl = system.FakeDisk.new() {
  with saved_state.Store = database.open(store_options) {
    id = database.change(rules.no_caller(), (_, tx) => {
      added = members.add_account(edit tx, "sam@example.com", members.no_password(), database).id
      members.disable(edit tx, added, members.allowed_by_app(), database)
      added
    })

    expect not database.state().disabled.has(id)
    people.copy_disabled_accounts()
    expect database.state().disabled.has(id)
  }
}

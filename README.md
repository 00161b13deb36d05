# Settings register

An agency sells one app under many clients' brands, and this web app keeps track of each client's settings. Its main job is to show exactly which clients a new default would reach, and which have opted out, before anyone saves it.

Developers keep the app's *defaults*, and a few *packages* that vary them. Account managers record their own clients' *exceptions*, each with a reason. A client's exception beats its package, which beats the default.

## Trying it
You need Stet, and Node 22.15 or later. Start the server from this folder. It keeps its data in the folder data/, and adds an admin with this address and password.

    ADMIN_EMAIL=you@example.com ADMIN_PASSWORD=a-long-password stet run --watch

1. Open http://127.0.0.1:8081, and sign in as you@example.com with the password a-long-password. The overview says "The register is empty".
2. Press "Load a sample agency". The overview now counts 12 clients, 10 settings and 14 exceptions.
3. Go to Settings, choose "Session timeout (min)", and press "Change the default".
4. Type 45 in "New value". The preview lists 10 clients under "Would change", each with "30 → 45". Two are under "Opted out", with their reasons. Apteka Pod Lipą keeps 10, and Optyk Wiśniewski keeps 30, since an exception stays even when it equals the default.
5. Press "Save, and change 10 clients". The page says "Saved. It reached 10 clients.", and shows each client's value and where it comes from.

If a colleague's work changes the preview while you're reading it, the page says "This preview is out of date", and you have to refresh it before you can save.

You can invite colleagues under People, and `stet run` prints the mail that they would get. If you invite account managers before you load the sample, its clients are dealt out among them. Any admin can demote or disable any other.

## What else it does
- It shows every final value and its source by client, by setting, or in one matrix. A client's values can be downloaded as JSON.
- It previews a package's value, a client's move to another package, removing a setting, and adding a key that has been used before.
- A *release* announces up to 20 changes, with one preview. Account managers can keep today's value for their clients, and the changes are then applied together.
- A setting's *leftovers* are the packages' values that only repeat its default. They can be listed, and then cleared in one step.
- The overview lists the open releases. It points out defaults that most clients override, and exceptions that are due for review.
- The history says who changed what, and which clients that reached.

SPEC.md is the owner's brief, and NOTES.md has the rules in detail.

## Working on it
The server is in src/, the page is in site/, and share/ has what both use. Start reading at share/layers.stet, src/state.stet, src/previews.stet and src/rollouts.stet. AGENTS.md says where each kind of change belongs.

    stet prove                # proves the claims
    stet test --scripts       # runs the tests, a few of them in Chromium, and then the built server
    slow/many_exceptions.sh   # tries the largest register and release, after stet build
    stet accept               # records the saved types, after they change

## What's proved, and what's only tested

A rule that's *proved* holds for every input, and one that's *tested* has held for the cases that were tried. In short, it's proved that a default's preview lists the right clients, that saving it changes just their values, and that the server refuses a preview which has gone out of date. It's also proved that a client is changed only by its account manager or an admin.

The proofs are about the server. Everything on the page is only tested, including how it draws a value, and that it sends back the preview that the person read. The proofs trust Stet's store and its sign-in, and say nothing of a request that panics or is too large.

Below, a preview is *current* if it equals one made at that moment, and "a developer" includes an admin. A client's *true* value is its exception, or else its package's value, or else the default (src/promises.stet).

### Proved of every change
These rules are in src/state.stet, and are also checked as each change is saved.
- Only a client's account manager or an admin can change it. Account managers can't change settings, packages or releases.
- An exception survives a new default or package value, a move, a rename and a hand-over. Short of removing its client, it changes only in a step that the history records for that client and setting. It's in the name of whoever saved it.
- A client's package changes only in a move, which changes nothing else about the client.
- One step edits only one client, except to give others an exception with the value that they have already.
- A change to a default or a package's value is recorded with the clients that its current preview reaches. That leaves out a new setting's or package's first values, and removing either.
- Removing a setting, or adding a key that has been used before, is recorded with every client.
- Editing a setting, or changing its default or a package's value for it, raises its revision. That spoils its earlier previews for good, even if the value is changed back, or the setting is removed and added again.
- Each change to a setting, a package or a client is recorded in the name of whoever made it, and the history is never rewritten.
- Drafting, editing or discarding a release changes no setting, package or client, and adds nothing to the history. Each edit spoils the release's earlier previews.
- A release is applied in one step, which makes all of its changes and touches no exception. It's recorded with the clients and values of its current preview, and is then never edited or discarded.
- Every value is one that its setting allows, and a client's package exists. Which values a kind of setting allows is only tested.
- A new default or package value has no spaces at its ends.
- No client is added to a full register. That it's full at 1,500 is only tested.
- Nobody is given a name that looks like a colleague's. Which names look alike, and which number an added admin gets, are only tested.

It's also proved that a client's value is never altered, taken away or brought back without an entry in that client's history. That leaves out a first value for a key that has never been used, and adding or removing the client itself.

These rules can't tell whether a person saw a preview. So the compiler also checks that no other route passes a value off as seen, or makes or saves a preview of a default, a package's value or a release (src/main.stet). Nor can another route call the ones that remove a setting, add a used key or clear leftovers. A new route that did the same work with code of its own would still pass.

### Proved of each job
This is proved of saving an exception (src/exceptions.stet):
- If it's accepted, the client has an exception with the value, reason and review date that were entered, even if it equals the default. Reading the typed value is only tested.

These are proved of changing a default or a package's value (src/previews.stet):
- The preview has one line for each client that it concerns, with that client's name and reason. It rightly marks those that would change, have opted out, are held by a package or have the value already.
- It's saved just when a developer sends a current preview of a new value that's allowed.
- Each client on it then gets the value that it showed, and no other value changes. The history lists exactly those that changed.

This is proved of moving a client (src/moves.stet):
- If it's accepted, the client is on the new package, with the values that the preview showed, and its other values stay.

These are proved of releases (src/release_previews.stet, src/rollouts.stet and src/opt_outs.stet):
- A change is left out of the preview just when it can't be made or is true already. Which reason it's marked with is only tested.
- A setting's list has one line for each client that its changes concern, with that client's name and reason, its value today and its value with all of the changes made. Each line is rightly marked, as for a single change.
- A release reaches just the clients with some value that would change. Finding them is proved, but the counts on the overview and on the release's screen are only tested.
- Its preview is spoiled by an edit to the release or to one of its settings, and by a difference in who is reached, with which values, or in who has opted out.
- It's applied just when a developer sends a current preview, the release is open, every change can be made and one is left to make.
- Each reached client then gets the values that were shown, and no other value changes. The history lists exactly the clients that changed.
- If keeping today's value is accepted, each ticked client was reached and had the value that was sent. It now has an exception with that value, reason and review date. Nobody else gets one, no final value changes, and no exception is replaced.

These are proved of clearing leftovers (src/leftovers.stet):
- The list has just the packages whose value equals the default, under their names. Its count is how many more clients then follow the default.
- It's cleared just when a developer sends a current list that isn't empty.
- No client's final value changes, and no exception is touched. Exactly the listed values go, and no other setting changes.
- Clearing spoils the setting's earlier previews, and those of releases that name it. The history gets one entry, about that setting and no client.

These are proved of removing a setting, and of adding a used key (src/setting_removals.stet and src/used_keys.stet):
- The preview has one line for each client, with its name and the value that it would lose or get. A removal's also has that value's source, and just the packages' values that would go.
- It's saved just when a developer sends a current preview, and no exception stops the removal. That adding and removing a key meanwhile spoils a used key's preview is only tested.
- Every client then loses the value or gets the one that was shown, and no other value changes. The history lists just the clients on the preview.

These are proved of reading values:
- A client's list has each setting once, and a setting's list has each client once, with the true value, source and reason (src/final_values.stet).
- The matrix has a column for each setting, and each cell has the true value and source (src/matrix.stet). The names on its rows and columns, and which clients a search or a page has, are only tested.
- A client's JSON is made from each setting's true value (src/build_file.stet). Writing the file's keys and values is only tested.
- The count of overrides has every client once, under its true source, and says "most" just when that's more than half (src/settings.stet). The value that's suggested as a better default is only tested.

### Checked as the server runs, but not proved
Every exception has a reason, a new name, title or reason has something that can be seen, a release has at most 20 changes, and only an admin sets someone else's name. Which characters can be seen is only tested.

### Only tested
Everything that isn't listed above is only tested.
- Tests show that a proper change is accepted, except where a rule above says "just when", and that nothing else spoils a release's preview or a list of leftovers.
- They show that a crash or a refusal leaves all of a change or none, which rests on Stet's store.
- They show that clients', packages' and open releases' names are unique, and that removing a package or a client is refused once what would go with it has changed.
- They show that visitors see nothing, and that only admins see email addresses.
- They check the history's wording, its pages, and which part of a release it shows for one setting or client.
- They check the order of lists, the names of packages and managers beside a preview's lines, and the defaults and packages' values that are shown outside the lists above.
- They check reminders of review dates, searching and sorting, the matrix's width on a phone, and that no form casts doubt on text that it has saved.

One test draws a reader's links, Back, Forward, reloads and saves among his colleagues' work, and requires that a press is refused just when the preview has been spoiled since he read it (src/browsing.tests).

Two tests compare the server with a plain model of one setting, over generated steps by four colleagues (src/workdays.tests and src/release_days.tests). Generated requests reach every mutation but loading the sample and choosing a password, which have scenes. The tests also try races and lost replies, simulate crashes during releases and clearing, and kill the built server while it applies a release.

The large tests have 1,500 clients and 200 settings, to which slow/ gives 67,500 exceptions. They try previews, a release of 20 settings and a list of 1,500 leftovers, with the longest names, values and reasons there can be.

## Limits
- A comma splits a list's option as it's typed.
- A release's change follows its key, even to a new setting with that key.
- The history doesn't say what an edit to a setting or a package changed. A package's removal isn't in its settings' history.
- Two settings can share a title, and a control character or a Braille blank makes a name count as different.
- A register with only packages is offered the sample, which is then refused.

One's own edit of a release, or keeping today's value, doesn't stop Apply as a colleague's change does. But in three cases the page can't tell whether a preview has been spoiled, so it stops the first press, and the second goes through:
- One's own save altered the release's changes or lists, and a colleague changed any setting, package or client while it was on its way.
- One's own save was made, but its answer never came, or came after the screen was left.
- The person returns to a preview in a browser that lets the page store nothing.

A register has at most 1,500 clients. Packages and settings have no limit, but a preview is sent back in a request of at most 16 MB. These are the sizes at which one stops fitting and is refused, with the longest names and values. Ordinary texts fit many times as many.

| Preview | Stops fitting above about |
|-|-|
| Removing a setting, with 1,500 clients | 4,900 packages that vary it |
| Clearing leftovers | 30,000 packages that have one |
| Moving a client | 1,380 settings that the two packages disagree on |
| Removing a package | 3,800 settings that it varies |

A release's preview always fits. Keeping today's value saves each ticked client's exceptions again, up to 128 MiB in all. That's 1,500 clients with about 25 of the longest exceptions each, and beyond it fewer have to be ticked at once. Clearing leftovers saves each listed package's values again, within the same 128 MiB.

## Stet's parts
The page uses the starter's look, data_table, code_view, icons, dialog, toasts, tabs, menus, tooltips, shortcuts and combobox. It leaves data_table's editable grid out of the matrix, since an edit there would need a reason or a preview. It leaves diff_view, which compares texts by line, since a value is one short line. It leaves relative_time out of the history, since only a mouse can get the date from it.

## Putting it online
Stet's support for web pages is still experimental.

For a hosting service, run `stet release --verify --target x86_64-linux-gnu` and then `stet deploy docker`, which adds a Dockerfile and out/backup. Ship everything in out/, and give it these settings:
- HOST=0.0.0.0 serves other machines, and PORT is 8080 by default. HOSTS lists the names that people call it by, separated by commas, such as notes.example.com or a router's nas.lan or nas.fritz.box. The server refuses any other, apart from an address or a local name such as localhost.
- STET_BEHIND_PROXY=https says that a proxy in front of it handles TLS. With no proxy, as on a local network, set it to `none`. Passwords and cookies then travel unencrypted.
- DATA is the folder that it saves in, which has to be on a disk that lasts. After the first start, set DATA_THERE=1, so that it won't start empty if that disk is missing. Back it up with `out/backup --from FOLDER --to NEW_FOLDER`, and never with cp.
- ADMIN_EMAIL and ADMIN_PASSWORD add an admin. Use an address that's yours, since its mail can reset the password. If no admin can sign in, a new address adds another, called "Admin 2" if "Admin" is taken.
- SMTP is the mail relay's HOST:PORT, and SMTP_LOGIN is user:password@HOST if it needs a login. MAIL_FROM is the sender's address, and SITE_URL is where a mail's links lead.

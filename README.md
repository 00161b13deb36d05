# Settings register

An agency sells one app under many clients' brands. Here its developers keep the app's defaults and packages, and its account managers record their own clients' exceptions, with reasons.

- Every final value shows where it came from: by client, by setting, or in one matrix. A client's values can be downloaded as JSON.
- A new default is previewed first: who would change, who has opted out and why, and who a package holds. A preview that has gone out of date can't be saved.
- Removing a setting is previewed too, and so is adding a key that has been used before. Both show in every client's history.
- A release announces up to 20 changes, with one preview. Account managers can keep today's value for their clients, and the changes are then applied together.
- A setting's leftovers, which are the packages' values that only repeat its default, are listed and then cleared in one step. Exceptions always stay.
- The overview lists the open releases. It points out defaults that most clients override, and exceptions that are due for review.
- The history says who changed what, and which clients that reached.

A register has at most 1,500 clients. NOTES.md has the rules, and the questions that the brief leaves open.

Packages and settings have no limit, but a preview is sent back in a request of at most 16 MB. These are the sizes at which one stops fitting and is refused, with the longest names and values. Ordinary texts fit many times as many.

| Preview | Stops fitting above about |
|-|-|
| Removing a setting, with 1,500 clients | 4,900 packages that vary it |
| Clearing leftovers | 30,000 packages that have one |
| Moving a client | 1,380 settings that the two packages disagree on |
| Removing a package | 3,800 settings that it varies |

A release's preview always fits. Keeping today's value saves each ticked client's exceptions again, up to 128 MiB in all. That's 1,500 clients with about 25 of the longest exceptions each, and beyond it fewer have to be ticked at once. Clearing leftovers saves each listed package's values again, within the same 128 MiB.

## Starting it

    ADMIN_EMAIL=you@example.com ADMIN_PASSWORD=… stet run --watch

That needs Node 22.15 or later. Sign in at http://127.0.0.1:8081, and invite your colleagues under People. `stet run` prints their mail. To look around, press "Load a sample agency", which deals its clients out among the account managers whom you've invited. Any admin can demote or disable any other.

    stet prove                # proves the claims
    stet test --scripts       # runs the tests, one of them in Chromium, and then the built server
    slow/many_exceptions.sh   # tries the largest register and release, after stet build
    stet accept               # records the saved types, after they change

src/ is the server, site/ is the page, and share/ is what both use. Start reading at share/layers.stet, src/state.stet, src/previews.stet and src/rollouts.stet.

## What's proved, and what's only tested

Proved for every mutation, and also checked as each change is saved (src/state.stet):
- A client is changed only by its account manager or an admin, and account managers can't change settings, packages or releases.
- While a client exists, an exception of its changes only by itself, with an entry in the history for that client and setting. So it survives a new default or package value, a move, a rename and a hand-over. It's in the name of whoever saved it. One change can edit more than one client only if the others each gain an exception with the value that they have already.
- A client's package changes only by itself too.
- A default or a package's value only changes along with a record of the clients that a preview at that moment says it reaches, alone or as part of a release. That leaves out a new setting's or package's first values, and removing either.
- Removing a setting, or adding one whose key the history has ever named, is recorded with every client.
- Each such change, and any edit of a setting, raises its revision, which never goes back. A setting that's removed and added again starts above its old revisions.
- Each change to a setting, a package or a client is recorded in the name of whoever made it, and the history is never rewritten. An entry's wording is only tested.
- Drafting, editing or discarding a release changes no setting, package or client, and adds nothing to the history. Each edit raises the release's revision.
- A release is marked as applied in the one change that makes all of its changes true, and is never edited or discarded afterward. That change touches no exception. Its entry has the clients and values that a preview at that moment shows.
- Every value is one that its setting allows, and a client's package exists. Which values a kind of setting allows is only tested.
- A new default or package value has no spaces at its ends.
- No change takes the register past 1,500 clients, or adds to one that has more.
- Nobody is given a name that looks like a colleague's. Which names look alike, and which number an added admin gets, are only tested.

It's also proved for every mutation that a client's value is never altered, taken away or brought back unless the history's new entry names that client, which files the entry under it. That leaves out a first value for a key that has never been used, and adding or removing the client itself. Reading a page of the history is only tested. These rules can't see what a person was shown. For that, the compiler checks that no other route works out a default's, a package value's or a release's preview, that no other calls previews.save, rollouts.apply, leftovers.clear, setting_removals.save or used_keys.save, and that none passes a value off as seen with `Seen.of` (src/main.stet). A new route that worked out the right record with code of its own would still pass.

Proved of saving an exception (src/exceptions.stet): if it's accepted, the client has that exception, with the value, reason and review date that were entered, even if it equals the default. Reading the typed value is only tested.

Proved of previews (src/previews.stet and src/moves.stet):
- A preview has one line for each client that it concerns, with that client's name and reason. It rightly marks those that would change, have opted out, are held by a package or have the value already. The names of packages and managers are only tested.
- It's saved just when it equals one that's made at that moment, it proposes a new value that's allowed, and a developer or an admin sends it.
- Each client on it then gets the value that it showed, and no other value changes. The history lists exactly those that changed.
- A move to another package puts the client on it, gives it the new values that its preview showed, and changes none of its others.

Proved of releases (src/release_previews.stet, src/rollouts.stet and src/opt_outs.stet):
- A change is left out of the preview just when it can't be made or is true already. Which of the reasons it's marked with is only tested.
- A setting's list has one line for each client that its changes concern, with that client's name and reason, its value today and its value with all of the changes made. It rightly marks those that would change, have opted out, are held by a package or have the value already.
- The clients that a release is said to reach are just those with some value that would change. Counting a manager's own, and the overview's order, are only tested.
- What's sent back to apply it has the revisions of the release and its settings, just the reached clients with their true values, and just those that have opted out. That nothing else spoils it is only tested.
- It's applied just when that equals one that's made at that moment, a developer or an admin sends it, the release is open, every change can be made and one is left to make.
- Each reached client then gets the values that were shown, no other value changes, no exception is touched, and the history lists exactly the clients that changed. Picking out one setting's or client's part of that entry is only tested.
- If keeping today's value is accepted, each ticked client was reached and had the value that was sent, and now has an exception with that value, reason and review date. Nobody else gets one, no final value changes, and no exception is replaced. That proper ticks are accepted is only tested.

Proved of clearing leftovers (src/leftovers.stet):
- The list has just the packages whose value equals the default, under their names. Its count is how many more clients then follow the default. Its order is only tested.
- It's cleared just when it equals one that's made at that moment, it isn't empty, and a developer or an admin sends it. That nothing else spoils it is only tested.
- No client's final value changes, and no exception is touched. Exactly the listed values go, and no other setting changes.
- The setting's revision goes up, which spoils its previews and those of releases that name it. The history gets one entry, about that setting and no client. That the entry names what went, and when the button shows, are only tested.

That a crash or a refusal leaves all of a change or none rests on Stet's store. It's tested with simulated faults for releases and leftovers, and for releases by killing the built server too.

Proved of removing a setting, and of adding a used key (src/setting_removals.stet and src/used_keys.stet):
- The preview has one line for each client, with its name and the value that it would lose or get. A removal's also has that value's source, and just the packages' values that would go. The packages' names are only tested.
- It's saved just when it equals one that's made at that moment, a developer or an admin sends it, and no exception stops the removal. That adding and removing a key meanwhile spoils a used key's preview is only tested.
- Every client then loses the value or gets the one that was shown, no other value changes, and the history lists just the clients on the preview.

Proved of what the server sends for people to read, where an exception beats the package, which beats the default (src/promises.stet):
- A client's list has each setting once, and a setting's list has each client once, with the true value, source and reason (src/final_values.stet).
- The matrix has a column for each setting, and each cell has the true value and source (src/matrix.stet). Which clients a search or a page has is only tested.
- A client's JSON is made from each setting's true value (src/build_file.stet). Writing a value out, there or on a screen, is only tested.
- The count of overrides has every client once, under its true source, and says "most" just when that's more than half (src/settings.stet). The value that's suggested as a better default is only tested.

Checked as the server runs, but not proved: every exception has a reason, a release has at most 20 changes, and only an admin sets someone else's name.

The rest is only tested. That includes everything that the page draws, that any other proper change is accepted, that clients', packages' and open releases' names are unique, that removing a package or a client is refused once what would go with it has changed, that visitors see nothing, that only admins see email addresses, and review dates. Two tests compare the server with a plain model of one setting, over generated steps by four colleagues (src/workdays.tests and src/release_days.tests). Generated requests reach every mutation but loading the sample and choosing a password, which have scenes. The tests also try races, lost replies, crashes, and an agency with 1,500 clients and 200 settings, to which slow/ gives 67,500 exceptions. That previews fit in a request is tested with 1,500 clients whose names, values and reasons are the longest there can be, and so are a release of 20 settings and a list of 1,500 leftovers. The proofs trust Stet's store and its sign-in, and say nothing of a request that panics or is too large.

## Stet's parts
The page uses the starter's look, data_table, code_view, icons, dialog, toasts, tabs, menus, tooltips, shortcuts and combobox. It leaves data_table's editable grid out of the matrix, since an edit there would need a reason or a preview. It leaves diff_view, which compares texts by line, since a value is one short line. It leaves relative_time out of the history, since only a mouse can get the date from it.

## Putting it online
Stet's pages are experimental, and `stet doc KNOWN.pages` lists their known bugs.

For a hosting service, run `stet release --verify --target x86_64-linux-gnu` and then `stet deploy docker`, which adds a Dockerfile and out/backup. Ship everything in out/, and give it these settings. `stet doc DEPLOY BACKUPS` has the rest.
- HOST=0.0.0.0 serves other machines, and PORT is 8080 by default. HOSTS lists the names that people call it by, separated by commas, such as notes.example.com or a router's nas.lan or nas.fritz.box. The server refuses any other, apart from an address or a local name such as localhost.
- STET_BEHIND_PROXY=https says that a proxy in front of it handles TLS. With no proxy, as on a local network, set it to `none`. Passwords and cookies then travel unencrypted.
- DATA is the folder that it saves in, which has to be on a disk that lasts. After the first start, set DATA_THERE=1, so that it won't start empty if that disk is missing. Back it up with `out/backup --from FOLDER --to NEW_FOLDER`, and never with cp.
- ADMIN_EMAIL and ADMIN_PASSWORD add an admin. Use an address that's yours, since its mail can reset the password. If no admin can sign in, a new address adds another, called "Admin 2" if "Admin" is taken.
- SMTP is the mail relay's HOST:PORT, and SMTP_LOGIN is user:password@HOST if it needs a login. MAIL_FROM is the sender's address, and SITE_URL is where a mail's links lead.

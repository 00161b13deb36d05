# Settings register

An agency sells one app under many clients' brands. Here its developers keep the app's defaults and packages, and its account managers record their own clients' exceptions, with reasons.

- Every final value shows where it came from: by client, by setting, or in one matrix. A client's values can be downloaded as JSON.
- A new default is previewed first: who would change, who has opted out and why, and who a package holds. A preview that has gone out of date can't be saved.
- The overview points out defaults that most clients override, and exceptions that are due for review.
- The history says who changed what, and which clients that reached.

NOTES.md has the rules, and the questions that the brief leaves open.

## Starting it

    ADMIN_EMAIL=you@example.com ADMIN_PASSWORD=… stet run --watch

That needs Node 22.15 or later. Sign in at http://127.0.0.1:8081, and invite your colleagues under People. `stet run` prints their mail. To look around, press "Load a sample agency", which deals its clients out among the account managers whom you've invited. Any admin can demote or disable any other.

    stet prove              # proves the claims
    stet test --scripts     # runs the tests, and then the built server
    stet accept             # records the saved types, after they change

src/ is the server, site/ is the page, and share/ is what both use. Start reading at share/layers.stet, src/state.stet and src/previews.stet.

## What's proved, and what's only tested

Proved for every mutation, and also checked as each change is saved (src/state.stet):
- A client is changed only by its account manager or an admin, and account managers can't change settings or packages.
- Changing a setting, a package or a client's package never changes or removes an exception.
- An exception is in the name of whoever saved it.
- A default only changes along with a record of the clients that a preview at that moment says it reaches, and the history is never rewritten.

Proved of the functions that decide:
- An exception beats the package, which beats the default, and one that equals the default is still an exception (share/layers.stet).
- A preview is saved only if it equals one that's made at that moment. Each client on it then gets the value that it showed, it marked just those that change and just those that have opted out, and no other value changes (src/previews.stet).
- A default counts as overridden by most just when more than half of the clients that are counted have a package value or an exception (src/tallies.stet). Gathering those clients is only tested.

Checked as each change is saved, but not proved: every value is one that its setting allows, a client's package exists, and every exception has a reason.

The rest is only tested. That includes everything that the page shows, that a proper request is accepted, that visitors see nothing, previews of a move, review dates, and the JSON. The tests also try races, lost replies, crashes, and an agency with 1,000 clients and 200 settings. The proofs trust Stet's store and its sign-in.

## Stet's parts
The page uses the starter's look, data_table, code_view, icons, dialog, toasts, tabs, menus, tooltips, shortcuts and combobox. It leaves data_table's editable grid out of the matrix, since an edit there would need a reason or a preview. It leaves diff_view, which compares texts by line, since a value is one short line.

## Putting it online
Stet's pages are experimental, and `stet doc KNOWN.pages` lists their known bugs.

For a hosting service, run `stet release --verify --target x86_64-linux-gnu` and then `stet deploy docker`, which adds a Dockerfile and out/backup. Ship everything in out/, and give it these settings. `stet doc DEPLOY BACKUPS` has the rest.
- HOST=0.0.0.0 serves other machines, and PORT is 8080 by default. HOSTS lists the names that people call it by, separated by commas, such as notes.example.com or a router's nas.lan or nas.fritz.box. The server refuses any other, apart from an address or a local name such as localhost.
- STET_BEHIND_PROXY=https says that a proxy in front of it handles TLS. With no proxy, as on a local network, set it to `none`. Passwords and cookies then travel unencrypted.
- DATA is the folder that it saves in, which has to be on a disk that lasts. After the first start, set DATA_THERE=1, so that it won't start empty if that disk is missing. Back it up with `out/backup --from FOLDER --to NEW_FOLDER`, and never with cp.
- ADMIN_EMAIL and ADMIN_PASSWORD add an admin. Use an address that's yours, since its mail can reset the password. If no admin can sign in, a new address adds another.
- SMTP is the mail relay's HOST:PORT, and SMTP_LOGIN is user:password@HOST if it needs a login. MAIL_FROM is the sender's address, and SITE_URL is where a mail's links lead.

# Reviews

## 2027-01-08, at 3f75468
One bug, on the page. I found no wrong value, lost data or breach of who may do what.

### Bug: a typed default is saved, and the page says that it may not have been
- **Input.** `timeout` is a whole number from 0 to 100, with the default 45. As a developer or an admin, open its screen, press "Change the default", type 60 in "New value", and press "Save, and change …". Nobody else is at work, and the network is fine.
- **Right answer.** Only "Saved. It reached 2 clients." The default is saved and no typing is lost. This is the app's main job, and the developer has to know whether clients now have the new value.
- **What it did.** It saved 60 and showed that message. Beside it, it showed "This page has changed, and your text may not have been saved. You had typed: “60”". The true message goes away, and the false one stays until it's dismissed, on other screens too.
- **Where.** Every time, for a number, a text or a color, and for a package's value too. Seen in Chromium against the built server, and in a scene. It doesn't happen for a switch, a suggested value that's left as it is, an exception or a release's change.

### For the owner to decide
- **A default that most clients repeat by exception can't be cleared off the overview.** This is the open question in NOTES.md. Give all six clients the same exception, and take the overview's advice. It still says "6 of 6 override it", there's no "Clear leftovers" button, and the next default would reach nobody. That's the ticket's own complaint.
- **A release's change comes back to life when its key is used again.** Draft 60 for "Timeout in seconds", remove that setting, and add the key again as "Timeout in minutes". The change is ready to apply, as 1 → 60. The preview is true, but nothing says that 60 was meant for the old setting.
- **A comma splits an option of a list.** Typing "1,5 km" and "2,5 km", as Polish writes them, gives the options "1", "5 km" and "2". That shows before saving, but the hint only says "Type one, and press Enter". The server accepts commas.
- **The history leaves out roles,** as NOTES.md says. Make Ola an admin, let her change a default, and make her a manager again. The history then shows a manager changing a default, and not who let her.
- **The size limits in README.md are refused in the server's words.** With the longest texts, keeping a 27th value for 1,500 clients gets "a change can write at most 134217728 bytes (max_change_bytes)…", which doesn't say to tick fewer. Moving a client across 1,420 such settings gets "the request is too large". Ordinary texts are far from either.

### What I tried
- **The built server:** odd numbers, colors, texts, dates, names and pages; a visitor, another manager, and demoted and disabled colleagues; inviting someone twice; restarts with other admin addresses. In 150 races of two clearings, a default and a release, just one won each time. Values lasted through `kill -9`.
- **Large registers:** 1,500 clients with 40 releases of 20 changes, with 30,000 of the longest exceptions, with 2,000 settings and with 1,500 packages. Paging through 31,556 entries of history skipped none. Only a matrix page of 100 clients by 2,000 of the longest values was refused.
- **The page, in scenes:** a colleague's change under an open list of leftovers, release, preview, move, exception or removal. For leftovers, also while offline, hidden or restarting, with a double click, and with lost replies. Keys such as `actions` and `a..b`, 15-digit numbers, midnight in Warsaw, and random steps in each role.
- **The page, in Chromium with 1,500 clients:** clearing, previewing, ticking all, applying and removing. The slowest screen was the matrix, at 2.3 s.
- **What's called proved:** in a copy, `stet prove` still passed with a release's counts set to 0, wrong names in the matrix, wrong keys in the JSON, a wrong default on a setting's screen and a limit of 15,000 clients. README.md is corrected to say that those are only tested.

## 2027-01-08, second review, at 791b719
Five bugs, all on the page, and all seen in Chromium against the built server. Only the first can change a client's value. I found no lost data or breach of who may do what.

### Bug 1: after Back, a release whose preview was spoiled is applied at the first press
- **Input.** Start from the ticket's register. The release Summer makes 60 `timeout`'s default. Darek reads its preview, "Kino 45 → 60", and follows its link to Kino. Meanwhile an admin replaces the 60 with 99. Darek presses the browser's Back, and then "Apply, and change 1 client".
- **Right answer.** It's refused once. NOTES.md says "if the preview has been spoiled, applying is refused until the person presses again", and that's what happens if he stays on the screen.
- **What it did.** Back drew the old preview, with 60. It then turned into 99 with no message, after 0.04 s on a fast connection and 0.4 s on a slow one. The button read the same. The first press said "Applied. It reached 1 client.", and Kino had 99. So the current list was on the screen by then, but nothing told him that it wasn't the one he had read and come back to.
- **Where.** Also if Ola moves Zoo off its package meanwhile, and if the admin's edit lands while Darek is saving the release's note. On the slow connection, a press 0.1 s after the swap was stopped, and one a second after it wasn't.

### Bug 2: a used key is added, and the page says that it may not have been
- **Input.** Remove the setting `blik`. Press "New setting", enter the key `blik`, the title "BLIK" and the default On, and press "Add setting" and then "Add it again".
- **Right answer.** The setting's screen with no warning, as for a key that has never been used.
- **What it did.** It added the setting, and said "This page has changed, and your text may not have been saved. You had typed: “blik BLIK”". That stays on other screens, and no message says that it was saved. It's the first review's false warning, from another form, and here a switch gets it too.

### Bug 3: on a phone, one long name hides all of the matrix's values
- **Input.** Add the client "Przedsiębiorstwo Handlowo-Usługowe Kowalski i Synowie", which has 53 of the 80 characters allowed. Open the matrix on a screen that's 390 pixels wide.
- **Right answer.** The values can be scrolled into view, as they can without that client.
- **What it did.** The pinned column of names took 375 of the table's 378 pixels. No value showed, however far it was scrolled, for any client on that page.

### Bug 4: the search on Settings doesn't match the defaults that it shows
- **Input.** "Brand" is a color with the default #112233, "BLIK" is a switch that's On, and "Language" is one of pl, en and de. Search for "#112233", "On", "1122867" and "text".
- **Right answer.** The first two find Brand and BLIK, just as "45" finds a number and "Witaj" a text. The others find nothing, since no row shows them.
- **What it did.** The first two found nothing. "1122867", which is that color in decimal, found Brand, and "text" found Language and every text setting.

### Bug 5: negative values sort in the wrong order
- **Input.** A whole number from -100 to 1000 has the default 5, and exceptions of -20, -3, 20 and 100. Sort its screen by "Final value".
- **Right answer.** -20, -3, 5, 20, 100.
- **What it did.** -3, -20, 5, 20, 100.

### For the owner to decide
- **The history doesn't say what an edit changed.** Renaming Pro to Premium gives "edited the package Premium", so nothing ties it to the earlier entries about Pro. A new title or range gives only "edited the setting …". Removing a package isn't in the history of the settings that it varied.
- **Two settings can have the same title.** The matrix then has two columns called "BLIK", with no key to tell them apart. Clients, packages and colleagues can't share a name.
- **An exception's reason can be invisible.** One zero-width space is accepted as a reason, though not as a name.
- **A register that has only a package is called empty.** The overview offers "Load a sample agency", which is then refused because the register isn't empty.

### What I tried
- **Saved data:** a register made by the build at ee686bb, killed and then opened by today's, with its look-alike names, untrimmed texts and removed key. Values and history were the same, and the old build then refused the data. A journal that was cut in half, damaged or missing was refused, and so were a second server and a missing folder with DATA_THERE. A linked folder worked.
- **A long history:** 1,500 clients and 205 settings, with 1,000 new defaults and 100 releases of 20 changes that reached everyone. The server held 470 MB, restarted in 0.9 s, and kept up with ten open overviews.
- **Mail and strangers:** a relay that's down, stalls or refuses an address, with `kill -9` between inviting and sending. The good invitation arrived. Another origin's page couldn't add a client with a manager's cookie.
- **Forms:** a package or a manager that goes while it's chosen, two people editing one exception or list of options, a session that ends under a dialog, Back under a confirmation, half a date, and numbers in a Polish browser.
- **Screens:** twelve of them at three widths, ticks across pages, filters, Polish sorting and search, keys such as `constructor` and `index.html`, odd addresses of the matrix, and downloading JSON with markup in it.
- **Not tried:** `stet release`, the Dockerfile, out/backup, and any browser but Chromium. As the issue asked, I didn't check what README.md calls proved.

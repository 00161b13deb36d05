# Reviews

## 2027-01-08, at 3f75468
One bug, on the page. I found no wrong value, lost data or breach of who may do what.

### Bug: a typed default is saved, and the page says that it may not have been
- **Input.** `timeout` is a whole number from 0 to 100, with the default 45. As a developer or an admin, open its screen, press "Change the default", type 60 in "New value", and press "Save, and change …". Nobody else is at work, and the network is fine.
- **Right answer.** Only "Saved. It reached 2 clients." The default is saved and no typing is lost. This is the app's main job, and the developer has to know whether clients now have the new value.
- **What it did.** It saved 60 and showed that message. Beside it, it showed "This page has changed, and your text may not have been saved. You had typed: “60”". The true message goes away, and the false one stays until it's dismissed, on other screens too.
- **Where.** Every time, for a number, a text or a color, and for a package's value too. Seen in Chromium against the built server, and in a scene. It doesn't happen for a switch, a suggested value that's left as it is, an exception or a release's change.

### For the owner to decide
- **A default that most clients repeat by exception can't be cleared off the overview.** This is the open question in NOTES.md. Give all six clients the same exception, and take the overview's advice. It still says "6 of 6 override it", there's no "Clear leftovers" button, and the next default would reach nobody. That's the ticket's own complaint.
- **A release's change comes back to life when its key is used again.** Draft 60 for "Timeout in seconds", remove that setting, and add the key again as "Timeout in minutes". The change is ready to apply, as 1 → 60. The preview is true, but nothing says that 60 was meant for the old setting.
- **A comma splits an option of a list.** Typing "1,5 km" and "2,5 km", as Polish writes them, gives the options "1", "5 km" and "2". That shows before saving, but the hint only says "Type one, and press Enter". The server accepts commas.
- **The history leaves out roles,** as NOTES.md says. Make Ola an admin, let her change a default, and make her a manager again. The history then shows a manager changing a default, and not who let her.
- **The size limits in README.md are refused in the server's words.** With the longest texts, keeping a 27th value for 1,500 clients gets "a change can write at most 134217728 bytes (max_change_bytes)…", which doesn't say to tick fewer. Moving a client across 1,420 such settings gets "the request is too large". Ordinary texts are far from either.

### What I tried
- **The built server:** odd numbers, colors, texts, dates, names and pages; a visitor, another manager, and demoted and disabled colleagues; inviting someone twice; restarts with other admin addresses. In 150 races of two clearings, a default and a release, just one won each time. Values lasted through `kill -9`.
- **Large registers:** 1,500 clients with 40 releases of 20 changes, with 30,000 of the longest exceptions, with 2,000 settings and with 1,500 packages. Paging through 31,556 entries of history skipped none. Only a matrix page of 100 clients by 2,000 of the longest values was refused.
- **The page, in scenes:** a colleague's change under an open list of leftovers, release, preview, move, exception or removal. For leftovers, also while offline, hidden or restarting, with a double click, and with lost replies. Keys such as `actions` and `a..b`, 15-digit numbers, midnight in Warsaw, and random steps in each role.
- **The page, in Chromium with 1,500 clients:** clearing, previewing, ticking all, applying and removing. The slowest screen was the matrix, at 2.3 s.
- **What's called proved:** in a copy, `stet prove` still passed with a release's counts set to 0, wrong names in the matrix, wrong keys in the JSON, a wrong default on a setting's screen and a limit of 15,000 clients. README.md is corrected to say that those are only tested.

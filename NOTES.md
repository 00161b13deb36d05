# Notes

## Open questions for the owner
The brief and the tickets leave these open. Each says what the app does today.

- **May one of two colleagues who already share a name be invited again under it?** The ticket says both that a name which anyone else has is refused, and that inviting the same address again works and saved names stay. It's allowed if the name is exactly the one that's saved, since that makes no new pair.
- **Should packages and settings have limits too?** They have none, and only developers and admins add them. A removal's preview has a line for each package that varies the setting, and a move's has one for each setting that differs. With the longest texts, about 4,900 such packages or 1,400 such settings would make one too large to save.

## Rules that must always hold

### Who may do what
| | Account manager | Developer | Admin |
|-|-|-|-|
| See every setting, package, client, exception and change | yes | yes | yes |
| Change settings, defaults and packages | no | yes | yes |
| Add a client, and change its name, package and exceptions | their own | no | any |
| Hand a client to another manager, or remove it | no | no | yes |
| Invite people, give roles, disable accounts, see email addresses | no | no | yes |

Nobody joins without an invitation, and someone who isn't signed in sees nothing of the register. Everyone who is signed in reads every client, with its values and reasons. A client has one package or none, which its account manager or an admin chooses.

### Values
1. A client's exception beats its package, which beats the default.
2. An exception survives even when it equals the default. Changing a default, a package, or a client's package, name or manager never changes or removes one.
3. Every exception has a reason, and is in the name of whoever last saved it.
4. Account managers can change only their own clients.
5. Every value is one that its setting allows, and nothing refers to a setting or a package that's gone.

### Previews
6. A preview lists exactly the clients whose value would change, and says what holds each of the others back.
7. Nothing is saved from a preview that has gone out of date.
8. No developer's change alters, takes away or brings back a client's value unless its preview listed that client, and that client's history shows it. That covers a default, a package's value, removing a setting, and adding a key that has been used before.
9. Each change to a setting, a package or a client is recorded in the name of whoever made it. The history is never rewritten.
10. No client is added to a register that has 1,500, and at that limit every preview saves, whatever its names, values and reasons. A register that already has more still opens, and keeps them.

## Other rules that a user would notice
- A preview is out of date once its list would read differently, or someone has edited that key's setting, saved a default or a package's value for it, removed it or added it. Work on other settings doesn't spoil it.
- A package's value or an exception overrides the default even when it equals it. "Most clients" is more than half of them all.
- The history leaves out invitations, roles and disabled accounts.
- The screens are in English, and "today" is the day in Warsaw.
- Anyone can preview a default, though only a developer or an admin can save one.
- Moving a client to another package shows what would change, and is refused if that's no longer true or the package is gone.
- A setting is on or off, a whole number in a range, one of a list, a color, or text. Its key never changes.
- A default or a package's value that's a text can't begin or end with a space. Forms trim what's typed, and the server refuses such a value. One that's already saved stays, and can be replaced.
- A setting can't be removed while a client has an exception to it, or narrowed so that a value in use isn't allowed.
- Removing a setting first lists every client, with the value that it would lose and where that comes from, and each package value that would go.
- Adding a key that has ever been used first says so, and lists every client with the value that it would get. A key that has never been used is added in one step, and shows in no client's history.
- Those two lists follow the register. If one has changed, saving is refused until the person presses again.
- A package can't be removed while a client is on it. Removing a client removes its exceptions, and leaves its history.
- Removing a package or a client is refused, until the person presses again, if someone has changed what would go with it: the package's values, or the client's exceptions.
- No two clients, and no two packages, have the same name, whatever its case, its spacing or its invisible characters.
- An invitation is refused, and sends no mail, if anyone else has that name, compared in the same way, even someone invited or disabled. An admin that ADMIN_EMAIL adds takes the first free name of "Admin", "Admin 2" and so on. Names that are already saved stay, and one can't be changed once its invitation is accepted.
- An exception's review date is only a reminder, and can't be set to a day that has passed. Account managers are reminded of their own clients', and everyone else of all. The overview lists the 50 that have been due the longest, and counts the rest.
- A client that an admin adds has no manager until it's handed over. Admins are shown those, and the clients of a manager who has been disabled or given another role.
- An invitation can't be withdrawn from someone who has been given a client.
- Only an admin can load the sample, and only into an empty register. That has no clients, so the sample's keys need no preview even if they've been used.

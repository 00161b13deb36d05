# Notes

## Rules that must always hold

### Who may do what
| | Account manager | Developer | Admin |
|-|-|-|-|
| See every setting, package, client, exception, release and change | yes | yes | yes |
| Preview a default or a package's value | yes | yes | yes |
| Change settings, defaults and packages, and clear leftovers | no | yes | yes |
| Draft, edit, discard and apply a release | no | yes | yes |
| Add a client, change its name, package and exceptions, and keep today's value for it | their own | no | any |
| Hand a client to another manager, or remove it | no | no | yes |
| Invite people, give roles, disable accounts, see email addresses, load the sample | no | no | yes |

Nobody joins without an invitation, and someone who isn't signed in sees nothing of the register.

### Values
1. A client has one package or none. Its exception beats its package, which beats the default.
2. An exception survives even when it equals the default. Changing a default, a package, or a client's package, name or manager never changes or removes one. Nor does applying a release, keeping today's value or clearing leftovers.
3. Every exception has a reason, and is in the name of whoever last saved it.
4. Keeping today's value and clearing leftovers change no client's final value.
5. Every value is one that its setting allows, and nothing refers to a setting or a package that's gone. A release's changes aren't values yet, so they may break this, and it then can't be applied.

### Previews
6. A preview lists exactly the clients whose value would change, and says what holds each of the others back. Saving it, applying a release or clearing leftovers does exactly what was shown and confirmed, or nothing at all.
7. Nothing is saved from a preview that has gone out of date. One that a colleague has spoiled since it was read is never saved or applied at the first press, even if that happened during one's own save.
8. No developer's change alters, takes away or brings back a client's value unless its preview listed that client, and that client's history shows it. That covers a default, a package's value, a release, removing a setting, and adding a key that has been used before.
9. No client is added to a register that has 1,500, and at that limit every preview saves, a release's too, whatever its names, values and reasons. Packages and settings have no limit, and README.md says how many fit in a preview. A register that already has more still opens, and keeps them.

### Releases
10. A release takes effect whole or not at all. No client ever has only part of it, even after a crash, and until it's applied it changes no value.
11. A release is applied once, and is then never edited or discarded.

### What has been saved
12. Each change to a setting, a package or a client is recorded in the name of whoever made it. The history is never rewritten.
13. The page never casts doubt on a save that it knows went through. Its warning that text may not have been saved is only for text that really is lost.
14. Every register that has opened before still opens, with the same values, reasons and history.

## Other rules that a user would notice

### What stops a press
A press is refused if what it rests on has been spoiled. The screen follows the register, so the person can look again and press again. The preview of a default or a package's value holds still instead, until they press "Refresh preview".

A setting is *revised* when it's edited, given a default or a package's value (by a release too), cleared of leftovers, removed or added. Only these spoil a press:

| Press | Spoiled by |
|-|-|
| Saving a default or a package's value, removing a setting, or adding a used key | a revision of that setting, or a list that would now read differently |
| Clearing leftovers | a revision of that setting, or a difference in the list's packages, their names or its count |
| Applying a release | an edit to it, a revision of a setting that any of its changes names, or a difference in who is reached, with which values, or in who has opted out |
| Moving a client | a difference in what the move would change, or its package having gone |
| Discarding a release, or dropping a change | an edit to that release, or to that change |
| Removing a package, a client or an exception | a change to what its screen shows of it, such as the package's values or the client's exceptions |

- Returning to a preview by Back or Forward counts as having stayed on it, with the value and the note that were typed. Each visit in the tab's history keeps what was read there. Opening a preview by a link, or reloading it, starts afresh.
- The last two rows aren't previews, so they start afresh after Back too.

### Settings and values
- A setting is on or off, a whole number in a range, one of a list, a color, or text. Its key never changes.
- A default or a package's value that's a text can't begin or end with a space. Forms trim what's typed, and the server refuses such a value. One that's already saved stays, and can be replaced.
- A package's value or an exception counts as overriding the default even when it equals it.
- A setting can't be removed while a client has an exception to it, or narrowed so that a value in use isn't allowed.
- A key that has never been used is added in one step, and shows in no client's history.
- The sample is only loaded into an empty register. That has no clients, so the sample's keys need no preview even if they've been used.

### Clients and packages
- A package can't be removed while a client is on it. Removing a client removes its exceptions, and leaves its history.
- A client that an admin adds has no manager until it's handed over. Admins are shown those, and the clients of a manager who has been disabled or given another role.
- An invitation can't be withdrawn from someone who has been given a client.
- An exception's review date is only a reminder, and can't be set to a day that has passed. Account managers are reminded of their own clients', and everyone else of all. The overview lists the 50 that have been due the longest, and counts the rest.

### Names
- A new name, title or reason is refused as an empty one is, if it has only spaces, control characters and invisible ones. One that's already saved stays, and stops no other change, even to the same exception or row.
- No two clients, packages, open releases or colleagues have the same name, whatever its case, its spacing or its invisible characters. Each of those kinds is compared only with its own.
- Someone who is invited or disabled holds their name too, and an invitation that's refused sends no mail. Two colleagues who already share a name keep it, and either can be invited again under exactly that name. A name can't be changed once its invitation is accepted.
- An admin that ADMIN_EMAIL adds takes the first free name of "Admin", "Admin 2" and so on.

### Releases
- A release may have a note, as long as a history's note can be, and a planned day, which is only a reminder and may have passed.
- Each of its changes is a new default, a package's value, or a package following the default again, and is refused if it couldn't be previewed alone. A second change to the same default or package value takes the first one's place, even in a full release.
- An open release blocks nothing. While a change's setting or package is gone, or its value isn't allowed, the change is marked with why and left out of the preview.
- A change that's already true is marked so and skipped: it lists no clients, and applying leaves it out of the history.
- Its preview compares today with all of the changes made, and shows one setting's list at a time. A client whose final value ends up the same isn't reached. It's held by a package if the default changes and its package would then decide.
- The overview lists the open releases by planned day, with the undated last, and then by name. Each counts the clients that it would reach, once each, and for a manager those that are hers.
- A manager can leave out the releases that reach none of her clients, and everyone else's clients from a release's lists.
- Keeping today's value takes ticked clients from one setting's list, one reason and an optional review date. Each gets an ordinary exception, with its own entry in the history. Nobody gets one if any ticked client isn't the person's to change, is no longer reached, or no longer has the value that was shown. The exceptions stay, whatever becomes of the release.
- Applying makes one entry in the history, with the release's name and note. It's filed under each setting that changed and each client that was reached, and there says only what changed for that setting or client. The release then shows its changes and whom it reached, under the names that they had.

### Leftovers
- A leftover is judged by today's default, and counts even if no client is on its package. "Clear leftovers" is only on the screen of a setting that has one.
- The list's count of clients that would then follow the default leaves out any with an exception to the setting.
- The history's entry for a clearing names the value and the packages.

### Screens
- The screens are in English, and "today" is the day in Warsaw.
- The history leaves out invitations, roles, disabled accounts and drafts of releases.
- The matrix's pinned names wrap, so that on a phone they take at most half of its width.
- The search on Settings matches a row's title, key and default as they're shown, and nothing else. An empty text is shown, and found, as "empty".
- Sorting by "Final value" puts whole numbers in the order of their values, and anything else in the order of its text.

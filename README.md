# fugue
This package is for a list that several people or devices edit while apart, such as the text in a
shared editor or the tracks in a playlist. Each of them keeps a copy, called a replica, and the
replicas merge their edits by the Fugue algorithm. You bring the element type, give each replica its
own identity, and carry updates between them, in any order and as often as you like.

## Getting started
Make a program with `stet new NAME tool empty`, and in its folder run
`stet add PATH/TO/THIS/FOLDER local/fugue`. Put this in src/main.stet, and run it with `stet run`.

```stet
import local/fugue { Sequence }

fn main() {
  var phone = Sequence<Text>.new(1), laptop = Sequence<Text>.new(2)
  phone.insert_all(0, ["Prelude", "Gigue"])
  laptop.apply(phone.update_since(laptop.version()))
  original = laptop.version()
  playing = laptop.cursor_at(1)

  // They edit while apart.
  phone.insert_all(1, ["Allemande", "Courante"])
  laptop.insert(1, "Sarabande")
  laptop.delete(0)

  // Each gets only the edits that it lacks.
  laptop.apply(phone.update_since(laptop.version()))
  phone.apply(laptop.update_since(phone.version()))

  Console.print(phone.list().join(", "))  // Allemande, Courante, Sarabande, Gigue
  Console.print(phone.view(original).join(", "))  // Prelude, Gigue
  if laptop.position_of(playing) is some(position) { Console.print("{position}") }  // 3
}
```
demo/main.stet does the same with text, and sends everything as bytes.

## The calls
| To | Call |
|-|-|
| Start a replica | `Sequence<T>.new(identity)`, where the identity is a u64 |
| Edit | `insert(position, value)`, `insert_all(position, values)`, `delete(position, count = 1)` |
| Read | `size()`, `get(position)`, `slice(start, end)`, `list()` |
| Catch up | `version()`, `update_since(version)`, `apply(update)`, `waiting_count()` |
| Limit the edits that wait | `apply_limited(update, limit)` |
| Save and load | `full_update()`, `Sequence.restore(identity, updates)` |
| Keep a place | `cursor_at(position)` sticks to the next element, and `trailing_cursor_at(position)` to the previous one. `position_of(cursor)` and `element_of(cursor)` work on any replica that has the element |
| See the past | `view(version)`. For a history slider, `version_after(n)`, with n from 0 to `edit_count()` |
| Say what changed, and who changed it | `changes(first, second)`, for any two versions that `view` accepts |
| Make bytes | `encode_update`, `encode_version`, `encode_cursor`, and a `decode_` for each. If the elements aren't `Bytes`, or you want a format such as UTF-8, use `encode_update_with` and `decode_update_with` |

An edit inserts or deletes one element, an update carries edits, and a version names those that have
taken effect at a replica. As with a List, `get` returns none for a position that's out of range,
and the other calls panic. `view` refuses a version that has edits which haven't taken effect here,
or that has an edit without one that it depends on.

## How edits merge
Runs that are typed at one spot of the same version come out one whole run after another, with the
lower identity first. Three results may surprise you, though all the replicas agree on them.

- **A run that's typed backwards can be split** if its neighbor changes partway through: the element
  just before it is deleted, or a merge puts another one there, even one that's already deleted. Say
  that Ann types "b" after "-", deletes the "-" and types "a" before her "b", while Bo types "xy"
  after the "-". They may end up with "axyb".
- **What's inserted where elements were deleted goes before them,** and so before their cursors. If
  Ann replaces the "cat" of "the cat sat" with "dog", while Bo types "big " before "cat", they may
  end up with "the dogbig  sat".
- **There's no move.** Deleting an element and inserting its value elsewhere makes a new element. If
  two replicas both move the "a" of "abc" to the end that way, they get "bcaa".

## Keeping an editor's buffer in step
`changes` lists the steps from one version to another. Ask for those that an update made right after
you apply it, before any other edit or update, since that's when it's fast.

```stet
import local/fugue { Sequence, Update }

fn take_in(edit text: Sequence<Char>, edit buffer: List<Char>, update: Update<Char>) {
  before = text.version()
  text.apply(update)
  for step in text.changes(before, text.version()) {
    match step.kind {
      :remove => buffer.remove_range(step.position, step.position + step.values.size)
      :insert => buffer.replace_range(step.position, step.position, step.values)
    }

    if step.by is some(who) { Console.print("{who}: {step.kind} {joined(step.values)}") }
  }
}

fn joined(letters: [Char]) -> Text { letters.map(letter => "{letter}").join("") }

fn main() {
  // Ann's own edits go to both her buffer and her replica.
  var ann = Sequence<Char>.new(1), buffer = "the cat sat".char_list()
  ann.insert_all(0, buffer)

  var bo = Sequence.restore(2, [ann.full_update()])
  bo.delete(4, 3)
  bo.insert_all(4, "dog".char_list())

  take_in(edit ann, edit buffer, bo.update_since(ann.version()))  // 2: remove cat, 2: insert dog
  Console.print(joined(buffer))  // the dog sat
}
```
- The second version may be later, earlier or concurrent. The changes from `Version {}` say who
  wrote what. A version is refused as `view` would refuse it, and the first one's reason wins.
- A step's `position` counts in the list as the steps before it have left it.
- Only the net change counts, and elements are told apart by which they are, never by value. An edit
  that waits is no change until it takes effect.
- An insertion is `by` the replica that first inserted the elements. A removal is by the lowest
  identity that deleted them in the second version, or by none if that version doesn't have them.
- Steps go from left to right. Between two elements that both versions show, and at either end, the
  removals come before the insertions, and a new step begins only where the kind or `by` changes.

## Sending updates
An edit that arrives early waits for its author's earlier edits, and for the element that it's
attached to or deletes. So **a part of an update can take effect while the rest waits.** A moved
track can vanish for a while, if its deletion takes effect and its insertion waits.

**Only take updates from replicas that you trust.** The bytes have a checksum against damage, but
nothing shows who wrote them, so a peer can forge edits or fill your memory.

**Keep different documents' updates apart.** An update doesn't say which sequence it's from, so one
from another document is merged like any other. A wrong element type may go unnoticed too, as when
Chars are read as Ints.

## Catching up when an update is lost
If one update is lost, all of its author's later edits wait, and `apply` says nothing. To be told
when too many are waiting, use `apply_limited`, and ask the sender to catch you up when it refuses.

**A limit doesn't tell of every loss, so also catch up now and then,** even if nothing is refused.
If Bo types "abc" and stops, and the "a" is lost, then under a limit of 2 Ann shows nothing and is
never refused. If his last update is lost, nothing waits, so no limit can tell.

```stet
import local/fugue { Sequence, TooManyWaiting, Update }

const waiting_limit = 2

fn take_in(edit text: Sequence<Char>, update: Update<Char>, sender: Sequence<Char>) {
  text.apply_limited(update, waiting_limit) catch TooManyWaiting(refused) {
    Console.print("{refused.count} edits would wait, so catching up")

    // In a real program, the version and the answer would cross a network.
    text.apply_limited(sender.update_since(text.version()), waiting_limit)
  }
}

fn main() {
  var ann = Sequence<Char>.new(1), bo = Sequence<Char>.new(2)
  for position, letter in "hello".char_list() {
    before = bo.version()
    bo.insert(position, letter)
    if letter == 'e' { continue }  // This keystroke's update is lost.

    // At the "o", this prints "3 edits would wait, so catching up".
    take_in(edit ann, bo.update_since(before), bo)
  }

  Console.print(ann.list().map(letter => "{letter}").join(""))  // hello
}
```
- An update is refused if it would leave more edits waiting than the limit, and also more than are
  waiting now. An edit counts once, however often it has come. `TooManyWaiting` gives the number
  that would have been waiting. Any reason that `apply` has to refuse it comes first.
- A refused update changes nothing and isn't kept. Any other is taken in just as `apply` takes it.
- No limit refuses what another replica's `update_since` returns for your present version, unless
  [an identity has been reused](#when-an-identity-is-reused).
- That answer leaves out any edits that are waiting at the other replica. So a go-between's answer
  may lack the very edit that you refused, and only a later catch-up will bring it.
- The limit is for that call alone, and a negative one panics. Under a limit of 0 you're told at the
  first edit that would wait, even if the one before it is only late.

## Saving, and choosing an identity
Save a replica's `full_update()`, which includes the edits that are waiting, and load it with
`Sequence.restore`.

**Never let two replicas edit under one identity.** Restore with the old identity only if the save
has every edit that was made under it and all that those depend on, as its latest `full_update`
does. Otherwise take a new one.

The safe habit is to **save before sending anything, or take a new identity at each start.** Edits
that were neither saved nor sent are then just lost. But a new identity has a lasting cost, since a
version lists each one that has ever edited. With 20,000 identities, a version takes 210 KB.

## When an identity is reused
A replica that's restored from an old save under its old identity gives new edits the numbers of
those that it lost. Two live replicas under one identity do the same to each other. `apply` and
`apply_limited` look for two signs of that, in this order, and refuse the whole update at either.

1. **`UnknownOwnEdits`** means that the update has or needs an edit under the replica's own identity
   that the replica lacks. `restore` fails with it too, if the saves show such a gap.
2. **`Contradiction`** means that one of its edits has the identity and number of one that the
   replica holds, even a waiting one, but does something else: one inserts and the other deletes, or
   they delete different elements, or they attach their elements to different elements or sides. It
   gives that identity, or the lowest if there are several. `restore` doesn't look for this.

**Don't rely on those checks.** These go unnoticed, and can leave replicas showing different
sequences at equal versions:
- **Edits that differ only in value.** Values aren't compared, so "XY" passes for a lost "de" that
  was typed in the same place.
- **Edits that catching up never sends again.** It leaves out those that your version already
  counts. Once a restored replica has made as many edits as it lost, or more, it can catch up with
  the others, and they with it, and nothing is refused. A replica that never gets both edits with
  one number has nothing to compare, and may show a mix of the two histories.
- **Edits that were typed on,** each just after its author's previous element. An update doesn't
  name that element, so two such edits always match, even if the edits before them differed. And
  until its author's earlier edits have taken effect here, one is refused even against an edit that
  does name the same element.

**To notice,** have replicas compare `list()`, or a hash of it, whenever their versions are equal.
That finds whatever a user could see. Sending a `full_update()` now and then also finds
contradictions that don't show yet.

**To recover,** choose one replica whose edits to keep, since no merge will mend it. Start every
replica again from those, under a new identity, and throw away all earlier saves and updates. Enter
again whatever only the others had, as new edits.

```stet
import local/fugue { Contradiction, Sequence, Version }

fn main() {
  var ann = Sequence<Char>.new(1), bo = Sequence<Char>.new(2)
  ann.insert_all(0, "abc".char_list())
  save = ann.full_update()
  ann.insert_all(3, "de".char_list())
  bo.apply(ann.full_update())

  // Ann crashes, and makes the mistake of keeping her identity. Catching up doesn't notice.
  ann = Sequence.restore(1, [save])
  ann.insert_all(0, "XY".char_list())
  ann.apply(bo.update_since(ann.version()))
  bo.apply(ann.update_since(bo.version()))

  // Either of these does.
  if ann.version() == bo.version() and ann.list() != bo.list() { Console.print("they differ") }
  bo.apply(ann.full_update()) catch Contradiction(found) {
    Console.print("identity {found.replica} was reused")
  }

  // Both start again from Bo's edits, without any that are waiting, and Ann types hers again.
  kept = bo.update_since(Version {})
  ann = Sequence.restore(3, [kept])
  bo = Sequence.restore(4, [kept])
  ann.insert_all(0, "XY".char_list())
  bo.apply(ann.update_since(bo.version()))
  Console.print(bo.list().map(letter => "{letter}").join(""))  // XYabcde
}
```

## Changing the element type
**Every replica must pass elements on unchanged,** since it sends and saves its own copies of
everyone's. If Bo's release has dropped a track's `note`, then Cy, whom he catches up, shows an
empty note where Ann shows "live", though Cy has Ann's release and her version. Nothing is refused,
and no later update mends it. So when you change the element type, each release that's still in use
has to write back all that it reads, or else refuse it:
- Don't drop a field, or convert values in a way that loses anything, while any replica still uses
  them. Keep the field, even if you no longer show it.
- An older release refuses an update with a field that it doesn't know, unless its record has a
  `bytes.Unknown`, which passes the field on. A format of your own has to do one or the other too.
- For any other change, upgrade all the replicas together, or copy the elements to a new sequence.

## Speed and memory
An edit, a lookup by position and a cursor each take logarithmic time, and so does merging an edit,
or checking one that has come before. `version` and `update_since` also take a step for each
identity that has ever edited. `view` goes through the whole history. From a version that a replica
was at to its present one, `changes` takes logarithmic time for each edit in between, and a step for
each identity. Any other pair costs about as much as viewing both, and that includes an earlier
update's pair once the replica has moved on. `apply_limited` takes logarithmic time for each edit
that's in the update or that it would free, however many go on waiting.

Deleted elements are kept, so memory grows with history. An element takes its own size and about 5
bytes. What each separate run of edits adds depends on the history. At the peak, it was about 150
bytes for scattered edits, 275 when two replicas always typed at one spot, and 350 for an identity
with one edit. Once two replicas have deleted the same element, each edit takes up to 1 byte more.

test/scale.stet measured these on one core:

| Job | Time |
|-|-:|
| Type 10,000,000 elements, one at a time | 1.0 s |
| Make 1,000,000 edits at random positions | 0.4 s |
| Encode, decode and merge those | 0.5 s |
| Merge 1,000,000 updates that arrive last first | 0.3 s |
| Merge 100,000 replicas that all inserted at one spot | 0.1 s |
| Merge 100,000 keystrokes into 1,000,000 elements, and get each one's changes | 0.3 s |
| Merge 100,000 keystrokes under a limit, while 100,000 other edits wait | 0.15 s |
| Take 1,000,000 repeats as one update, and 100,000 more one by one | 0.5 s |

## What's proved
These hold for replicas of any size, whenever a call returns. The code is generic, and is proved
with Int elements, and with Char for the calls that the demo makes. **Every rule about two replicas
assumes that they agree on what each edit was,** which a reused identity, a forged edit or a changed
element can break.

- **Your edits act as on a plain list,** and `size`, `get`, `slice` and `list` read that list.
- **Replicas that hold the same edits show the same sequence,** even while some of those wait.
- **Merging and restoring lose and invent no edit.** More edits never repeat or reorder an element
  or change its value, and it's shown until an edit deletes it.
- **An early edit waits for just what it needs,** and takes effect as soon as that's here.
- **Two runs stay whole** if each was begun without the other's first element. Forwards, that's
  proved while you type just after one of the run's own elements. Backwards, it's only proved if you
  make no other edit and merge nothing until the run is finished.
- **A cursor stays beside its element,** and keeps that place once the element is deleted. It has no
  position only if the element hasn't arrived.
- **A view is what a replica at that version showed,** and isn't refused if that replica's edits
  have all taken effect here. `version_after(n)` names the first n edits that took effect.
- **The changes lead exactly from one view to the other,** and are the same on every replica that
  can view both. Each step has the right values and `by`, and touches nothing that both show.
- **An update has just the edits that a version lacks,** of those that have taken effect at the
  sender, and a save has every edit that the replica holds.
- **`apply`, `apply_limited` and `changes` refuse just what this page says,** and a refusal changes
  nothing. A limit always holds, and no update replaces an edit here, even a waiting one, with one
  that differs in more than its value.
- **Replicas never refuse each other's updates as contradictions,** or a catch-up as over a limit.
- **A replica keeps its identity,** and `restore` never refuses one that the saves don't mention.
- **`waiting_count` and `Version.includes` are exact,** and versions with the same edits are equal.
- **No bytes make decoding panic,** though that isn't proved of reading the elements' values.

## What's only tested
- No other call panics on good arguments, hangs or is slow. Positions, and the indexes inside the
  B-tree, are checked at run time.
- Replicas do agree on each edit, so long as nothing is reused, forged or changed.
- An update, a version or a cursor reads back from its bytes, and the checksum catches damage.
- A backwards run stays whole when you delete some of its own elements, the lower identity's run
  comes first, and new elements go before the deleted ones at their position.
- Changes are grouped into steps as this page says. The proof of that only compares the code with a
  definition that mirrors it.
- `edit_count` is right, an update has each edit only once, and `restore` accepts a good save under
  its old identity.

tests/ runs random histories, with lost, late and repeated updates, restarts and reused identities,
beside a plain Fugue that keeps one record for each edit. The index and the tree are compared with
plain versions of their own, and merging is also tried with forged edits. test/scale.stet checks
edits of millions of elements, and test/importer.sh runs every example on this page.

## Working on the package
Run `stet prove --thorough` for the proofs, and `stet test --thorough --scripts` for the tests.

| For | Read |
|-|-|
| The calls, each with its claims | fugue.stet, cursors.stet, views.stet, changes.stet (whose fast way is recent.stet) and encoding.stet |
| The rules that compare two replicas | laws.stet |
| Taking in an update | contradictions.stet and forecast.stet, which check it, and then merging.stet and waiting.stet |
| The log of edits | history.stet, history/ for what reads it, and core/runs.stet for how runs are stored |
| The order of the elements | tree.stet, which keeps Fugue's tree in the B-tree of order.stet |

The lemmas are in proofs/, and rest on four layers. The B-tree acts as a plain list, that list is in
Fugue's order (core/paths.stet), the log stands for a plain list of edits (core/deeds.stet), and the
tree has just what those edits say (proofs/state.stet).

# fugue
A sequence of any element type that several replicas edit while apart, and merge by the Fugue
algorithm. Replicas that hold the same edits show the same sequence, and runs typed at one spot come
out one whole run after another. You bring the element type, give each replica its own identity, and
carry updates between them, in any order and as often as you like.

Add it to a program with `stet add PATH/TO/THIS/FOLDER local/fugue`.

```stet
import local/fugue { Sequence }

fn main() {
  var phone = Sequence<Text>.new(1), laptop = Sequence<Text>.new(2)
  phone.insert_all(0, ["Prelude", "Gigue"])
  laptop.apply(phone.update_since(laptop.version()))
  original = laptop.version()
  playing = laptop.cursor_at(1)

  // They edit while apart.
  phone.insert_all(1, ["Allemande", "Courante"])
  laptop.insert(1, "Sarabande")
  laptop.delete(0)

  // Each gets only the edits that it lacks.
  laptop.apply(phone.update_since(laptop.version()))
  phone.apply(laptop.update_since(phone.version()))

  Console.print(phone.list().join(", "))  // Allemande, Courante, Sarabande, Gigue
  Console.print(phone.view(original).join(", "))  // Prelude, Gigue
  if laptop.position_of(playing) is some(position) { Console.print("{position}") }  // 3
}
```
demo/main.stet does the same with text, and sends everything as bytes.

## The calls
| To | Call |
|-|-|
| Start a replica | `Sequence<T>.new(identity)`, where the identity is a u64 |
| Edit | `insert(position, value)`, `insert_all(position, values)`, `delete(position, count = 1)` |
| Read | `size()`, `get(position)`, `slice(start, end)`, `list()` |
| Catch up | `version()`, `update_since(version)`, `apply(update)`, `waiting_count()` |
| Limit the edits that wait | `apply_limited(update, limit)` |
| Save and load | `full_update()`, `Sequence.restore(identity, updates)` |
| Keep a place | `cursor_at(position)` sticks to the next element, and `trailing_cursor_at(position)` to the previous one. `position_of(cursor)` and `element_of(cursor)` work on any replica that has the element |
| See the past | `view(version)`. For a history slider, `version_after(n)`, with n from 0 to `edit_count()` |
| Say what changed, and who changed it | `changes(first, second)`, for any two versions that `view` accepts |
| Make bytes | `encode_update`, `encode_version`, `encode_cursor`, and a `decode_` for each. If the elements aren't `Bytes`, or you want a format such as UTF-8, use `encode_update_with` and `decode_update_with` |

As with a List, `get` returns none for a position that's out of range, and the other calls panic.
An edit inserts or deletes one element. Runs typed at one spot of the same version come out with the
lower identity first.

**A run that's typed backwards can be split** if its neighbor changes partway through: the element
just before it is deleted, or a merge puts another one there, even one that's already deleted. Say
that Ann types "b" after "-", deletes the "-" and types "a" before her "b", while Bo types "xy"
after the "-". They may end up with "axyb". That's how Fugue places elements, and the replicas still
agree.

**There's no move.** Deleting an element and inserting its value elsewhere makes a new element. If
two replicas both move the "a" of "abc" to the end that way, they get "bcaa".

**A part of an update can take effect while the rest waits,** since each edit waits for just what it
needs. So a moved track can vanish for a while, if its deletion takes effect and its insertion waits
for an element that hasn't arrived.

**Never let two replicas edit under one identity.** Restore with the old identity only if the save
has every edit that was made under it and all that those depend on, as its latest `full_update`
does. Otherwise take a new one. The safe habit is to **save before sending anything, or take a new
identity at each start.** Edits that were neither saved nor sent are then just lost.

`apply`, `apply_limited` and `restore` fail with `UnknownOwnEdits` when they meet an edit under
their own identity whose number they haven't reached. `apply` and `apply_limited` also refuse an
update that contradicts an edit that the replica holds. Don't rely on either, since a reused
identity can still [go unnoticed](#when-replicas-differ).

**Every replica must pass elements on unchanged,** since it sends and saves its own copies of
everyone's. If Bo's release has dropped a track's `note`, then Cy, whom he catches up, shows an
empty note where Ann shows "live", though Cy has Ann's release and her version. Nothing is refused,
and no later update mends it. So when you change the element type, each release that's still in use
has to write back all that it reads, or else refuse it:
- Don't drop a field, or convert values in a way that loses anything, while any replica still uses
  them. Keep the field, even if you no longer show it.
- An older release refuses an update with a field that it doesn't know, unless its record has a
  `bytes.Unknown`, which passes the field on. A format of your own has to do one or the other too.
- For any other change, upgrade all the replicas together, or copy the elements to a new sequence.

The bytes have a checksum against damage, but nothing shows who wrote them. A peer can forge edits
or fill your memory, so only take updates from replicas that you trust. Nor does an update say which
sequence it's from, so keep different documents' updates apart: one from another document is merged
like any other. A wrong element type may go unnoticed too, as when Chars are read as Ints.

## Keeping an editor's buffer in step
`changes` lists the steps from one version to another. Ask for those that an update made right after
you apply it, before any other edit or update, since that's when it's fast.

```stet
import local/fugue { Sequence, Update }

fn take_in(edit text: Sequence<Char>, edit buffer: List<Char>, update: Update<Char>) {
  before = text.version()
  text.apply(update)
  for step in text.changes(before, text.version()) {
    match step.kind {
      :remove => buffer.remove_range(step.position, step.position + step.values.size)
      :insert => buffer.replace_range(step.position, step.position, step.values)
    }

    if step.by is some(who) { Console.print("{who}: {step.kind} {joined(step.values)}") }
  }
}

fn joined(letters: [Char]) -> Text { letters.map(letter => "{letter}").join("") }

fn main() {
  // Ann's own edits go to both her buffer and her replica.
  var ann = Sequence<Char>.new(1), buffer = "the cat sat".char_list()
  ann.insert_all(0, buffer)

  var bo = Sequence.restore(2, [ann.full_update()])
  bo.delete(4, 3)
  bo.insert_all(4, "dog".char_list())

  take_in(edit ann, edit buffer, bo.update_since(ann.version()))  // 2: remove cat, 2: insert dog
  Console.print(joined(buffer))  // the dog sat
}
```
- The second version may be later, earlier or concurrent. The changes from `Version {}` say who
  wrote what. A version is refused as `view` would refuse it, and the first one's reason wins.
- A step's `position` counts in the list as the steps before it have left it.
- Only the net change counts, and elements are told apart by which they are, never by value. An edit
  that waits is no change until it takes effect.
- An insertion is `by` the replica that first inserted the elements. A removal is by the lowest
  identity that deleted them in the second version, or by none if that version doesn't have them.
- Steps go from left to right. Between two elements that both versions show, and at either end, the
  removals come before the insertions, and a new step begins only where the kind or `by` changes.

## Catching up when an update is lost
If one update is lost, all of its author's later edits wait, and `apply` says nothing. To be told
when too many are waiting, use `apply_limited`, and ask the sender to catch you up when it refuses.

**A limit doesn't tell of every loss, so also catch up now and then,** even if nothing is refused.
If Bo types "abc" and stops, and the "a" is lost, then under a limit of 2 Ann shows nothing and is
never refused. If his last update is lost, nothing waits, so no limit can tell.

```stet
import local/fugue { Sequence, TooManyWaiting, Update }

const waiting_limit = 2

fn take_in(edit text: Sequence<Char>, update: Update<Char>, sender: Sequence<Char>) {
  text.apply_limited(update, waiting_limit) catch TooManyWaiting(refused) {
    Console.print("{refused.count} edits would wait, so catching up")

    // In a real program, the version and the answer would cross a network.
    text.apply_limited(sender.update_since(text.version()), waiting_limit)
  }
}

fn main() {
  var ann = Sequence<Char>.new(1), bo = Sequence<Char>.new(2)
  for position, letter in "hello".char_list() {
    before = bo.version()
    bo.insert(position, letter)
    if letter == 'e' { continue }  // This keystroke's update is lost.

    // At the "o", this prints "3 edits would wait, so catching up".
    take_in(edit ann, bo.update_since(before), bo)
  }

  Console.print(ann.list().map(letter => "{letter}").join(""))  // hello
}
```
- An update is refused if it would leave more edits waiting than the limit, and also more than are
  waiting now. An edit counts once, however often it has come. `TooManyWaiting` gives the number
  that would have been waiting. `UnknownOwnEdits` and `Contradiction` both win over it.
- A refused update changes nothing and isn't kept. Any other is taken in just as `apply` takes it.
- No limit refuses what another replica's `update_since` returns for your present version, unless an
  identity has been reused.
- That answer leaves out any edits that are waiting at the other replica. So a go-between's answer
  may lack the very edit that you refused, and only a later catch-up will bring it.
- The limit is for that call alone, and a negative one panics. Under a limit of 0 you're told at the
  first edit that would wait, even if the one before it is only late.

## When replicas differ
A replica that's restored from an old save under its old identity gives new edits the numbers of
those that it lost. Two live replicas under one identity do the same to each other.

Two edits contradict each other if they have the same identity and number, but one inserts and the
other deletes, or they delete different elements, or they attach their elements to different
elements or sides. If an update has an edit that contradicts one that the replica holds, even one
that's waiting, `apply` and `apply_limited` fail with `Contradiction` and change nothing. It gives
that edit's identity, or the lowest if there are several. `UnknownOwnEdits` wins over it, and it
wins over `TooManyWaiting`. `restore` doesn't look for contradictions.

**These still go unnoticed,** and can leave replicas showing different sequences at equal versions:
- **Edits that differ only in value.** Values aren't compared, so "XY" passes for a lost "de" that
  was typed in the same place, and so does an element that a go-between has changed.
- **Edits that catching up never sends again.** It leaves out those that your version already
  counts. Once a restored replica has made as many edits as it lost, or more, it can catch up with
  the others, and they with it, and nothing is refused. A replica that never gets both edits with
  one number has nothing to compare, and may show a mix of the two histories.
- **Edits that were typed on,** each just after its author's previous element. An update doesn't
  name that element, so two such edits always match, even if the edits before them differed. For the
  same reason, one may be refused against an edit that does name the same element.

**To notice,** have replicas compare `list()`, or a hash of it, whenever their versions are equal.
That finds whatever a user could see. Sending a `full_update()` now and then also finds
contradictions that don't show yet.

**To recover,** choose one replica whose edits to keep, since no merge will mend it. Start every
replica again from those, under a new identity, and throw away all earlier saves and updates. Enter
again whatever only the others had, as new edits.

```stet
import local/fugue { Contradiction, Sequence, Version }

fn main() {
  var ann = Sequence<Char>.new(1), bo = Sequence<Char>.new(2)
  ann.insert_all(0, "abc".char_list())
  save = ann.full_update()
  ann.insert_all(3, "de".char_list())
  bo.apply(ann.full_update())

  // Ann crashes, and makes the mistake of keeping her identity. Catching up doesn't notice.
  ann = Sequence.restore(1, [save])
  ann.insert_all(0, "XY".char_list())
  ann.apply(bo.update_since(ann.version()))
  bo.apply(ann.update_since(bo.version()))

  // Either of these does.
  if ann.version() == bo.version() and ann.list() != bo.list() { Console.print("they differ") }
  bo.apply(ann.full_update()) catch Contradiction(found) {
    Console.print("identity {found.replica} was reused")
  }

  // Both start again from Bo's edits, without any that are waiting, and Ann types hers again.
  kept = bo.update_since(Version {})
  ann = Sequence.restore(3, [kept])
  bo = Sequence.restore(4, [kept])
  ann.insert_all(0, "XY".char_list())
  bo.apply(ann.update_since(bo.version()))
  Console.print(bo.list().map(letter => "{letter}").join(""))  // XYabcde
}
```

## Speed and memory
An edit, a lookup by position and a cursor each take logarithmic time, and so does merging an edit,
or checking one that has come before. `version` and `update_since` also take a step for each
identity that has ever edited. `view` goes through the whole history. From a version that a replica
was at to its present one, `changes` takes logarithmic time for each edit in between, and a step for
each identity. Any other pair costs about as much as viewing both, and that includes an earlier
update's pair once the replica has moved on. `apply_limited` takes logarithmic time for each edit
that's in the update or that it would free, however many go on waiting.

Deleted elements are kept, so memory grows with history: an element takes its own size and about 5
bytes, and each separate run of edits about 150 more. Once two replicas have deleted the same
element, each edit takes up to 1 byte more.

test/scale.stet measured these on one core:

| Job | Time |
|-|-:|
| Type 10,000,000 elements, one at a time | 1.0 s |
| Make 1,000,000 edits at random positions | 0.4 s |
| Encode, decode and merge those | 0.5 s |
| Merge 1,000,000 updates that arrive last first | 0.3 s |
| Merge 100,000 replicas that all inserted at one spot | 0.1 s |
| Merge 100,000 keystrokes into 1,000,000 elements, and get each one's changes | 0.3 s |
| Merge 100,000 keystrokes under a limit, while 100,000 other edits wait | 0.15 s |
| Take 1,000,000 repeats as one update, and 100,000 more one by one | 0.5 s |

tree.stet explains how Fugue's tree is kept in a B-tree (order.stet) without storing its
edges. core/runs.stet has the run storage, and encoding.stet the format. changes.stet compares any
two versions, and recent.stet is its fast way. forecast.stet works out what an update would leave
waiting, and contradictions.stet compares its edits with those that are here.

## What's proved, and what's tested
Proved, for any replica that these calls can make, of any size:
- **Your edits act as on a list.** `insert`, `insert_all` and `delete` do just what they'd do to a
  plain list, and `size`, `get`, `slice` and `list` read that list.
- **Replicas that hold the same edits show the same sequence,** even while some of those are
  waiting.
- **Merging loses and invents nothing.** After `apply`, a replica holds just its earlier edits and
  the update's, and after `restore` just the saved ones. More edits never repeat or reorder an
  element or change its value, and it's shown until an edit deletes it.
- **An early edit waits for just what it needs.** It takes effect as soon as its author's earlier
  edits have, and the element that it's attached to or deletes is here, and no sooner.
- **Concurrent runs stay whole.** If two replicas each began a run without the other's first
  element, all of one run comes before all of the other. Forwards, that's proved while you type
  just after one of the run's own elements, whatever is deleted or merged meanwhile. Backwards, it's
  only proved if you make no other edit and merge nothing until the run is finished.
- **A cursor stays with its element.** It's just before that element, or just after it for a
  trailing cursor, and keeps the element's place once it's deleted. It has no position only if the
  element hasn't arrived.
- **A view is what a replica at that version showed,** and isn't refused if that replica's edits
  have all taken effect here. `version_after(n)` names the first n edits that took effect.
- **The changes lead from one view to the other.** Carried out in order on the first version's view,
  the steps give exactly the second's. Each removal finds the values that it names, no step touches
  an element that both versions show, and each has the right `by`. `changes` is refused just when a
  view of either version would be, and for that reason.
- **Replicas that can view both versions give the same steps,** whatever other edits each has.
- **An update has just the edits that a version lacks,** of those that have taken effect at the
  sender. `full_update` has all that the replica holds, including the edits that wait.
- **An update that `apply` refuses changes nothing.** It's only refused for an edit or an element
  under the replica's own identity that the replica doesn't have, or else for a contradiction.
- **No contradiction is taken in.** An update is refused if it says that an edit does something
  other than it does here, and you're given the lowest such identity. An edit that was typed on is
  read by its author's earlier edits here, and until those have taken effect it only matches another
  that was typed on. No update replaces an edit here, even a waiting one, with one that differs in
  more than its value.
- **Nothing that a replica sends is refused as a contradiction** by one that agrees with it on what
  each edit does, whichever edits each of them holds.
- **A limit holds.** `apply_limited` never leaves more edits waiting than the limit, or than were
  waiting before if that's more. What `apply` would refuse, it refuses for the same reason. Any
  other update is refused just when `apply` would leave too many waiting, and you're told how many.
  A refusal changes nothing, and `waiting_count` counts each waiting edit once.
- **No limit refuses catching up** from the replica's present version. A replica that was restored
  from an old save can still get `UnknownOwnEdits`.
- **A replica keeps the identity that you gave it,** and `restore` never refuses one that the saves
  don't mention.
- `Version.includes` is true exactly when a version has every edit of the other, and two versions
  that include each other are equal.
- No bytes make `decode_version` or `decode_cursor` panic. For `decode_update`, that's proved of
  reading the edits, but not of reading the elements' values.

Where the proofs stop:
- Apart from the rule on bytes, they're about calls that return. That no other call panics, hangs or
  is slow is only tested. Positions, and the indexes inside the B-tree, are checked at run time.
- **Every rule about two replicas assumes that they agree on what each edit was.** A reused
  identity, a forged edit or a go-between that changes an element can break that. Replicas may then
  differ for good, and after either of the first two a catch-up may be refused, though a limit still
  holds. That replicas do agree where none of those happens is only tested.
- **That an update, a version or a cursor reads back from its bytes is only tested,** and so is the
  checksum.
- It's only tested that a backwards run stays whole when you delete some of its own elements, and
  which of two runs comes first.
- How changes are grouped into steps (from left to right, removals first, and no step split
  needlessly) is only proved against a definition that mirrors the code, and is tested against a
  plain model.
- These are also only tested: `edit_count`, that an update has each edit only once, that `restore`
  accepts a good save under its old identity, and that new elements go before the deleted ones at
  their position.
- The code is generic, and is proved here with Int as the element type. The claims on single calls
  are also proved with Char, where the demo makes those calls.

tests/ runs random histories, with long pastes and cuts, with lost, late and repeated updates and
with restarts, beside a plain Fugue that keeps one record for each edit. The index and the tree are
compared with plain versions of their own, and merging is also tried with forged edits, and with
histories that fork under the same identities.
test/scale.stet checks edits of millions of elements, and test/importer.sh runs the examples above.

The rules on order, on waiting and on steps are in laws.stet, and the others are claims on the calls
themselves. They rest on three layers: the B-tree acts as a plain list (order.stet), that list
is in Fugue's order (tree.stet, with the order defined in core/paths.stet), and the tree has
just what the history's edits say (proofs/state.stet). The lemmas are in proofs/.

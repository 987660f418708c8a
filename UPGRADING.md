# Carrying saved runs across a change
This page is for a program that saves its runs as [README.md](README.md#saving-runs) shows, and uses the types from there.

## Switching to a saved type
If you've been saving a bare `Run` with `json.encode`, those runs load as a `SavedTrip`. Switch and accept *before* you change your types. Such a run has no record of versions, so each record in it is taken for version 1.

## Changing your types
You can add a case, or a field that's optional or has a default. To rename either, keep the name that it's saved under:

```stet file=renamed.stet
pub type Action = book(Text) | refund(Text) | charge
pub Action is Json { refund as "cancel" }

pub data Booking { code: Text? }
pub Booking is Json { code as "reference" }
```

For any other change to a record, give it a new version. Keep the old declaration, and say how to convert it:

```stet file=upgraded.stet
pub data Booking { codes: List<Text> }
pub Booking is Json {
  version = 2
  fn upgrade(take old: BookingV1) -> Booking {
    Booking { codes: if old.reference is some(code) { [code] } else { [] } }
  }
}

data BookingV1 { reference: Text? }
pub BookingV1 is Json
```

Only a record can have a version. To change what a case holds, add a new case, and keep the old one for the runs that have it. Make your result a record from the start, since in JSON a plain `Text` can't become one. If it's too late for that, keep the old `SavedTrip` until its runs have finished, and save new runs as a second such type.

## Saving bytes
Write `Bytes` in place of `Json` on each line, and use `bytes.encode` and `bytes.try_decode`.

## Rolling this package back
- A version from before choices refuses every run that this one has saved as bytes, even one that has no choices. It loads the JSON of a run that has no choices or skips.
- Don't give that version the JSON of a run that has choices. `json.decode_saved` refuses it, but with `json.decode` it would take each choice for a sequence, and book every alternative.
- A version from before skipping refuses a run that has the setback `:skipped` in it.

// Evenings that earlier versions saved, which have to carry on.
import codec
import server/scenarios { Peers, run_command, start_command, wait, write_file }
import ../fake_gateway { FakeGateway }
import ./commands {
  dispatch_day, done_but_unsent, last_text, move, moved_to_half_past, receipts_to,
}
import ./mornings {
  first_passenger, keep_rides, mia, noor, ride_row, rides, with_mia_alone, with_mia_and_noor,
  with_tool, write_rows,
}

with scenarios, Peers = FakeGateway.new()

fn write_saved_evening(hex_lines: [Text]) {
  write_file("day/evening.state", codec.from_hex(hex_lines.join("")) else panic("it's hex"))
}

// Saved 6 seconds into `dispatch_day`, with the layout in saved/0003. Xan has taken R1 and R3, but
// his receipt hasn't gone out. Yul has an open offer of R4.
const old_state_hex: List<Text> = [
  "a3668f73870207b911d85d429a189d32abd6ac01823411ea6564c1802a00c02197c1802a00c1c1f601832c2fa745",
  "a0c6a302df30e04644546f776e43001e1447416972706f7274431e00324756696c6c61676543143200a406610ab8",
  "15df3099662a69dd990100425231442b31303143416e6e827122ad4219100e1e0030fd2ab168060001425232442b",
  "31303242426f827122ad4219100e1e00d49001b268060100425233442b313033424379827122ad4219100e1e0078",
  "24d8b268060102425234442b313034424469827122ad4219100e1e0030fd2ab16806a205241fdf30f461996604a9",
  "1e00c04b85b468064358616e1e008c6954b06806442b323031001e00c04b85b468064359756c1e008c6954b06806",
  "442b32303202582465663930626635662d323737392d346561352d623164652d3539396138336333396263338271",
  "22ad42001e008b9b41a16806837f10fecbb0dd03a103162c766bbff4c1a558840408a74517b38bfc014200024000",
  "031e885e273ea1680660828098e9dfa2039717831da5e6e000610184a745766b0df98bfc4103021e64eaa03ea168",
  "06010060a204a745766b0df98bfc43000102011e64eaa03ea16806004103021e64eaa03ea168060100",
]

test "an evening that an earlier version saved carries on" {
  with_tool(() => {
    write_saved_evening(old_state_hex)
    Peers.set_habit("Yul", ["R2"], 1s)
    Peers.add_reply("Xan", 1, ["R1", "R3"])
    expect run_command(dispatch_day).exit_code == 1
    expect Peers.offers() == ["Yul R2"]
    expect Peers.notices() == ["+101 Xan", "+102 Yul", "+103 Xan", "+104 warned"]
  })
}

// Saved 18 seconds into `dispatch_day`, with only R1 and R2, and the layout in saved/0004. Both are
// on offer to Yul. Xan is waiting for R1, but the receipt that says so hasn't gone out.
const waiting_state_hex: List<Text> = [
  "e1b7e713890207b911cb36d85d429a189d32abd6aca6b501823411ea6562c1c1f601c1c1f601832c2fa745a0c6a3",
  "02df30e04644546f776e43001e1447416972706f7274431e00324756696c6c61676543143200a206610ab815df30",
  "99662a69dd990100425231442b31303143416e6e827122ad4219100e1e0030fd2ab168060001425232442b313032",
  "42426f827122ad4219100e1e00d49001b26806a205241fdf30f461996604a91e00c04b85b468064358616e1e008c",
  "6954b06806442b323031001e00c04b85b468064359756c1e008c6954b06806442b32303202a1030408ce7c8bfc01",
  "0000582465663930626635662d323737392d346561352d623164652d353939613833633339626333827122ad4200",
  "1e008b9b41a16806837f10fecbb0dd03a103162c766bbff4c1a558860408a74517b38bbf72e88bfc014040e04100",
  "00031e8661ee3ea1680660828098e9dfa204230d9717831da5e600e00061010085a745766b2aa70df98bfc420001",
  "021e9814c03ea168061e18ab583fa16806010060a205a745766b2aa70df98bfc420001011ee453083ea168061e64",
  "eaa03ea1680600420001021e9814c03ea168061e18ab583fa16806010000",
]

fn restore_waiting_state() {
  keep_rides(["R1", "R2"])
  write_saved_evening(waiting_state_hex)
  Peers.add_reply("Xan", 1, ["R1"])
  wait(18s)
}

test "an evening that was saved while a driver waited carries on" {
  with_tool(() => {
    restore_waiting_state()
    expect run_command(dispatch_day).exit_code == 1
    expect receipts_to("Xan") == ["waits for R1", "has R1"]
    expect Peers.notices() == ["+101 Xan", "+102 warned"]
  })
}

test "an evening that an earlier version saved can be changed" {
  with_tool(() => {
    restore_waiting_state()
    Peers.changed = ["R1"]
    expect run_command("cancel day R1") == done_but_unsent("Cancelled R1.")
    expect run_command(dispatch_day).exit_code == 1 and receipts_to("Xan") == ["missed R1"]
    expect Peers.notices() == ["+101 cancelled", "+102 warned"]
  })
}

// Saved after `with_mia_and_noor`'s evening had finished, with the layout in saved/0005. Mia has
// R2. R1 was hers too and has been assigned to Noor, but the three messages about that haven't gone
// out.
const assigned_state_hex: List<Text> = [
  "28a468b4890207b911cb36d85d429a189d32abd6aca6b503833411ea65646d62c1802a01c1802a00832c2fa745a0",
  "c6a202df30e04644546f776e42001e47416972706f7274421e00a206610ab815df3099662a69dd99010042523149",
  "2b313535353031303143416e6e827122ad4219100e1e0030fd2ab168060100425232492b31353535303130324341",
  "6e6e827122ad4219100e1e007824d8b26806a205241fdf30f461996604a91e00c04b85b46806434d69611e008c69",
  "54b06806492b3135353530323031001e00c04b85b46806444e6f6f721e008c6954b06806492b3135353530323032",
  "006162000060582465663930626635662d323737392d346561352d623164652d3539396138336333396263338271",
  "22ad42001e008b9b41a16806847f100123fecbb0dd0b60a303162c766bbff4c17bbc83a74581f78bfc410161c1fa",
  "b2000009e0c17bbc83a74581f78bfc410061c15d4e00010ae0c2d56a00010be060828098e9dfa205230d7e119717",
  "831da5e60060e000600060e0006101a305a745766b2aa70df98bfc4100011ec85b083ea168061e48f2a03ea16806",
  "004101021ec85b083ea168061e48f2a03ea16806014101031eb03a373ea168061e30d1cf3ea16806000100",
]

fn restore_assigned_state() {
  write_saved_evening(assigned_state_hex)
  Peers.changed = ["R1", "R2"]
  Peers.add_junk(3)
  wait(2m)
}

test "an evening that was saved after a change carries on" {
  with_mia_and_noor(() => {
    restore_assigned_state()
    result = run_command(dispatch_day)
    expect result.exit_code == 0 and result.stderr == ""
    expect Peers.told(mia) == ["update Mia R2"] and Peers.told(noor) == ["update Noor R1"]
    expect Peers.notices() == ["{first_passenger} Noor"]
  })
}

test "a ride can be moved in an evening that an earlier version saved" {
  with_mia_and_noor(() => {
    restore_assigned_state()
    expect move("R1", "05:30") == done_but_unsent(moved_to_half_past)
    result = run_command(dispatch_day)
    expect result.exit_code == 0 and result.stderr == "" and Peers.messages.size == 3
    expect [mia, noor, first_passenger].all(
      phone => last_text(phone).contains("R1 at 2027-03-02 05:30")
    )
  })
}

// Saved 8 seconds into `dispatch_day`, with the layout in saved/0006. Mia, the only driver, refused
// R1 and R2, and that receipt got 422. She then accepted both, and that receipt was delivered.
const listed_state_hex: List<Text> = [
  "0c126e5c890207b911cb36d85d429a189d32abd6aca6b502843411ea65646ddefc62c1802a00c1802a00832c2fa7",
  "45a0c6a202df30e04644546f776e42001e47416972706f7274421e00a206610ab815df3099662a69dd9901004252",
  "31492b313535353031303143416e6e827122ad4219100e1e0030fd2ab168060100425232492b3135353530313032",
  "43416e6e827122ad4219100e1e007824d8b26806a105241fdf30f461996604a91e00c04b85b46806434d69611e00",
  "8c6954b06806492b313535353032303100606060582465663930626635662d323737392d346561352d623164652d",
  "353939613833633339626333827122ad42001e008b9b41a16806847f100123fecbb0dd03606061c1a558870408a7",
  "4517b3ccb58bbf72e88bfc01404040e0400083809886b9e9dfa105230d7e119717831da5e60060e0006060a105a7",
  "45766b2aa70df98bfc420001011ec85b083ea168061e48f2a03ea16806000000",
]

// Its rides.csv has a note of two lines.
fn restore_listed_state() {
  write_rows("rides.csv", "{rides.lines()[0]},notes", [
    ride_row(1, "05:00", "Town", "Airport") + ",\"two bags\none pram\"",
    ride_row(2, "07:00", "Town", "Airport") + ",",
  ])
  write_saved_evening(listed_state_hex)
  Peers.add_reply("Mia", 1, [])
  Peers.add_reply("Mia", 1, ["R1", "R2"])
  wait(8s)
}

test "an evening that began with a note of two lines carries on, and doesn't blame the files" {
  with_mia_alone(() => {
    restore_listed_state()
    expect run_command("who day R1").stdout == "Nobody can take R1.\n"
    expect run_command(dispatch_day).stderr == ""
    expect Peers.notices() == ["+15550101 Mia", "+15550102 Mia"]
  })
}

test "an out-of-date receipt that an earlier version listed isn't given to pass on" {
  with_mia_alone(() => {
    restore_listed_state()
    expect not run_command("status day").stdout.contains("Not delivered")
    expect run_command(dispatch_day).exit_code == 0
  })
}

// Saved 11.5 seconds into `with_mia_and_noor`'s evening, with the layout in saved/0007. Both offers
// expired at 10 seconds, with their delivery unknown. R1, which was in Mia's, has just been moved.
const held_state_hex: List<Text> = [
  "57dff9e5890207b911cb36d85d429a189d32abd6aca6b500843411ea65646ddefc62c02197c02197832c2fa745a0",
  "c6a202df30e04644546f776e42001e47416972706f7274421e00a206610ab815df3099662a69dd99010042523149",
  "2b313535353031303143416e6e827122ad4219100e1e00024796b168060100425232492b31353535303130324341",
  "6e6e827122ad4219100e1e007824d8b26806a205241fdf30f461996604a91e00c04b85b46806434d69611e008c69",
  "54b06806492b3135353530323031001e00c04b85b46806444e6f6f721e008c6954b06806492b3135353530323032",
  "00606200827122ad4219100e1e0030fd2ab1680660582465663930626635662d323737392d346561352d62316465",
  "2d353939613833633339626333827122ad42001e008b9b41a16806857f1001230d2cfecbb0dd0262c18bfc001eb2",
  "8ab73ea16806a2020408ad4285a745766b2aa70df98bfc4100011ec85b083ea168061e48f2a03ea16806001e7abf",
  "a13ea1680685a745766b2aa70df98bfc4101021ec85b083ea168061e48f2a03ea16806011e7abfa13ea168066060",
  "83809886b9e9dfa205230d7e119717831da5e60060e001600060e00160620002a205a745766b2aa70df98bfc4100",
  "011ec85b083ea168061e48f2a03ea16806004101021ec85b083ea168061e48f2a03ea16806010000",
]

test "a saved evening keeps its holds, and the offers that may be on their way" {
  with_mia_and_noor(() => {
    write_saved_evening(held_state_hex)
    Peers.changed = ["R1", "R2"]
    wait(12s)
    expect run_command("assign day R2 Noor") == done_but_unsent("Assigned R2 to Noor.")
    _ = start_command(dispatch_day)
    wait(4s)
    expect Peers.messages.is_empty()

    wait(2.5s)
    expect Peers.told(mia) == ["offer Mia R1"] and Peers.told(noor) == ["update Noor R2"]
  })
}

// These tests run the real Python.
import ./drafts

fn read(export: grants.Readable) -> List<Mail> {
  var mails = List<Mail>()
  match Exports.each_mail(export, mail => mails.push(mail)) {
    :ok => mails
    :failed(error) => fail error
    else => fail NoAnswer {}
  }
}

fn odd_mail(index: Int) -> Mail { read(grants.readable("testdata/exports/odd.mbox"))[index] }

test "encoded Arabic is decoded, and a display name can't pass for an address" {
  mail = odd_mail(0)
  expect mail.header("subject") == "Re: طلب متأخر" and mail.body == "أين الطلب؟"
  expect mail.from == ["Mona@mail.example"]
  expect mail.to == ["help@desk.example", "omar@desk.example"] and mail.cc.is_empty()
}

test "raw UTF-8, a damaged word and an unknown charset are all read" {
  mail = odd_mail(1)
  expect mail.header("subject") == "طلب ١٢٣٤ =?utf-8?b?a?=" and mail.body == "شكرا\n"
}

test "HTML becomes text, and attachments are left out" {
  expect odd_mail(2).body == "Fish & chips\n> Quoted\n"
}

test "an attachment or a picture is noticed, wherever it is" {
  mails = read(grants.readable("testdata/exports/attachments.mbox"))
  expect mails.all(mail => mail.body.trim() == "Thanks")
  expect mails.map(mail => "{mail.header("subject") else ""}: {mail.has_attachment}") == [
    "Text and HTML: false",
    "A picture in the HTML alone: true",
    "An unnamed photo: true",
    "A named text: true",
    "An enclosed message: true",
    "A damaged name: true",
    "A part with no boundary: true",
  ]
}

test "a message that defeats the parser still has its place" {
  expect odd_mail(3) == Mail { place: "message 4" }
  expect odd_mail(4) == Mail { place: "message 5" }
}

test "a Maildir is read with its folders" {
  mails = read(grants.readable("testdata/exports/maildir"))
  expect mails.map(mail => mail.place) == ["1", "2", ".Drafts/4", ".Drafts/6", ".Sent/3", ".Sent/5"]
  expect mails.map(mail => drafts.is_draft(mail)) == [false, false, true, true, false, false]
}

test "an .eml file is one message, an empty file is none, and any other file is refused" {
  expect read(grants.readable("testdata/exports/one.eml")).map(mail => mail.body) == ["Hello\n"]
  expect read(grants.readable("testdata/exports/empty.mbox")).is_empty()
  expect read(grants.readable("testdata/exports/notes.txt")) fails Unreadable { .. }
}

// `changes --in`: its rows, what moved, its notes, and when it refuses.
import codec
import server/scenarios { CommandResult, run_command, write_file }
import ../main { expect_refusal, march, record_on, state_file, with_nights, with_tool }
import ../samples { gib, only_if, printed_bytes }

fn with_media(scene: fn()) {
  with_nights(march(1), 2, "500G", night => {
    "{80 * gib} films/a.mkv, {(4 + night) * gib} media/camera/door.mp4, "
      + "{gib + (night << 22)} media/photos/lib.db, {10 * gib} media/music/all.flac, "
      + "{2 * (1 + night) * gib} media2/b.mkv, {(1 + 8 * night) * gib} logs/app.log, ? lost+found"
  }, scene)
}

test "changes are shown for one folder" with scenarios {
  with_media(() => {
    expect run_command("changes tank --in media") == CommandResult {
      stdout: """
        tank, in media/, from 2024-03-01 to 2024-03-03
          kind                bytes     about  folder
          steady     +2,147,483,648  +2.0 GiB  media/camera/  +1.0 GiB a day
          steady         +8,388,608  +8.0 MiB  media/photos/  +4.0 MiB a day
          remainder               0       0 B
          total      +2,155,872,256  +2.0 GiB

        """,
    }

    expect run_command("changes tank --in media/ --top 1 --days 1") == CommandResult {
      stdout: """
        tank, in media/, from 2024-03-02 to 2024-03-03
          kind                bytes     about  folder
          steady     +1,073,741,824  +1.0 GiB  media/camera/  +1.0 GiB a day
          remainder      +4,194,304  +4.0 MiB
          total      +1,077,936,128  +1.0 GiB

        """,
    }

    expect run_command("changes tank --in films") == CommandResult {
      stdout: """
        tank, in films/, from 2024-03-01 to 2024-03-03
          kind       bytes  about  folder
          remainder      0    0 B
          total          0    0 B

        """,
    }
  })
}

test "the folder is written as for plan, and needs a disk" with scenarios {
  with_media(() => {
    expect run_command("changes tank --in /") == run_command("changes tank")
    expect run_command("changes tank --in ./media//") == run_command("changes tank --in media")
    expect_refusal(
      "changes tank --in medi",
      "tank has no folder named medi, or it's too small to be remembered",
    )
    expect_refusal(
      "changes tank --in=",
      "tank has no folder named , or it's too small to be remembered",
    )
    expect_refusal("changes --in media", "--in needs the name of a disk")
    expect_refusal("changes --in /", "--in needs the name of a disk")
    expect_refusal(
      "changes tank --in lost+found",
      "too little is remembered about lost+found/ on tank",
    )
  })
}

test "a copy, two cameras and a move are each shown in their own folder" with scenarios {
  with_nights(
    march(1),
    1,
    "1T",
    night => {
      photos = List.filled_by(5, at => "{20 * gib} photos/{at}.jpg").join(", ")
      "{500 * gib} films/a.mkv, {photos}, {11 * gib} old/notes.txt, "
        + "10746855424 door/2024-03-01/video.mp4, 10758389760 yard/2024-02-29/video.mp4, "
        + "10768875520 yard/2024-03-01/video.mp4, "
        + if night == 0 {
          "10740563968 door/2024-02-29/video.mp4, {12 * gib} media/x/x.mkv, {15 * gib} media/y/y.mkv"
        } else {
          "{photos.replace("photos/", "copy/")}, {64 << 20} photos/new.jpg, "
            + "10747904000 door/2024-03-02/video.mp4, 10742661120 yard/2024-03-02/video.mp4, "
            + "{12 * gib} old/x/x.mkv, {17 * gib} media/y/y.mkv"
        }
    },
    () => {
      expect run_command("changes tank --in photos").stdout == """
        tank, in photos/, from 2024-03-01 to 2024-03-02
          kind             bytes      about  folder
          steady     +67,108,864  +64.0 MiB  photos/  +64.0 MiB a day
          remainder            0        0 B
          total      +67,108,864  +64.0 MiB

        """
      expect run_command("changes tank --in yard").stdout == """
        tank, in yard/, from 2024-03-01 to 2024-03-02
          kind                 bytes      about  folder
          steady     +10,742,661,120  +10.0 GiB  yard/2024-03-02/  +10.0 GiB a day
          remainder                0        0 B
          total      +10,742,661,120  +10.0 GiB

        """
      expect run_command("changes tank --in media --top 1").stdout == """
        tank, in media/, from 2024-03-01 to 2024-03-02
          kind                 bytes      about  folder
          steady      +2,147,483,648   +2.0 GiB  media/y/  +2.0 GiB a day
          moved      -12,884,901,888  -12.0 GiB
          remainder                0        0 B
          total      -10,737,418,240  -10.0 GiB
          Not growth: media/x/ moved to old/x/ on 2024-03-02 (12.0 GiB).

        """
    },
  )
}

test "a folder's total is its change in size, with a row for what moved" with scenarios {
  with_nights(
    march(1),
    30,
    "1T",
    night => {
      episodes = List.filled_by(night + 1, at => {
        "{5 * gib} {if at == night { "dl" } else { "media/tv" }}/show{at}/episode{at}.mkv"
      })

      "{500 * gib} films/a.mkv, {20 * gib} media/music/all.flac, {episodes.join(", ")}"
    },
    () => {
      expect run_command("changes tank --in media --top 0").stdout.lines()[..5] == [
        "tank, in media/, from 2024-03-01 to 2024-03-31",
        "  kind                  bytes       about  folder",
        "  moved      +161,061,273,600  +150.0 GiB",
        "  remainder                 0         0 B",
        "  total      +161,061,273,600  +150.0 GiB",
      ]
    },
  )
}

test "what a folder had gained before it moved is growth where it was, and not where it went"
    with scenarios {
  with_nights(
    march(1),
    19,
    "500G",
    night => {
      "900 home/notes, 800 video/old, {1010 + 10 * night} {if night < 12 { "home" } else { "video" }}/cam/x"
    },
    () => {
      (folder, grown, moved) =
        each(("home", 110, -1120), ("video", 80, 1120), ("video/cam", 80, 1120))
      printed = run_command("changes tank --in {folder}").stdout
      expect printed_bytes(printed, ["steady"]).sum() == grown
        and printed_bytes(printed, ["moved"]).sum() == moved
      expect printed_bytes(printed, ["total"]).sum() == grown + moved
    },
  )
}

test "a folder that's moved within the one that's asked about keeps its one row" with scenarios {
  with_nights(
    march(1),
    19,
    "500G",
    night => "{1010 + 10 * night} home/{if night < 12 { "cam" } else { "door" }}/x",
    () => {
      expect run_command("changes tank --in home").stdout.lines()[2..5] == [
        "  steady      +190  +190 B  home/door/  +10 B a day",
        "  remainder      0     0 B",
        "  total       +190  +190 B",
      ]
    },
  )
}

test "a folder that's filled by many small moves is answered for from before it had a history"
    with scenarios {
  with_nights(
    march(1),
    8,
    "500G",
    night => {
      clips = List.filled_by(
        240,
        at => "{20 << 20} {if at < 30 * night { "media" } else { "dl" }}/{at}/{at}.mp4",
      )
      "{200 * gib} films/a, 9000000 media/index, 9000000 dl/index, {clips.join(", ")}"
    },
    () => {
      printed = run_command("changes tank --in media").stdout
      expect printed_bytes(printed, ["moved"]).sum() == 4800 << 20
        and printed_bytes(printed, ["total"]).sum() == 4800 << 20
    },
  )
}

test "a folder's notes are the moves and unreadable folders that concern it" with scenarios {
  with_nights(
    march(1),
    1,
    "500G",
    night => {
      others =
        List.filled_by(6, at => "{900 + at} other/{1 + night}{at}/file{at}, ? other/locked{at}")
      mine = if night == 0 {
        "500 inbox/trip/a, 400 media/old/b, 300 media/private/deep/c, 200 loose"
      } else {
        "500 media/new/trip/a, 400 attic/b, ? media/private, 200 tidied/loose"
      }

      "{others.join(", ")}, 700 media/kept/d, {mine}"
    },
    () => {
      expect run_command("changes tank --in media").stdout == """
        tank, in media/, from 2024-03-01 to 2024-03-02
          kind       bytes   about  folder
          moved       +100  +100 B
          remainder      0     0 B
          total       +100  +100 B
          Not growth: inbox/ moved to media/new/ on 2024-03-02 (500 B).
          Not growth: media/old/ moved to attic/ on 2024-03-02 (400 B).
          Couldn't read media/private/. Its last known 300 B is still counted.

        """
      expect run_command("changes tank --in media/new/trip").stdout.lines()[4..] == [
        "  total       +500  +500 B",
        "  Not growth: inbox/ moved to media/new/ on 2024-03-02 (500 B).",
      ]
      expect run_command("changes tank --in media/private/deep").stdout.lines()[4..]
        == ["  Couldn't read media/private/. Its last known 300 B is still counted."]
      expect run_command("changes tank --in media/kept").stdout.lines().size == 4
    },
  )
}

// One folder leaves media/ on the night that ten larger ones are renamed.
fn crowded_night(night: Int) -> Text {
  (letter, place) = if night == 0 { ("d", "media") } else { ("e", "old") }
  renamed = List.filled_by(10, at => "{(20 + at) * gib} a/{letter}{at}/f{at}")
  "{renamed.join(", ")}, {10 * gib} {place}/x/x.mkv, {10 * gib} media/y/y.mkv"
}

test "a move counts in a folder's total, though there was no room to note it" with scenarios {
  with_nights(march(1), 1, "1T", crowded_night, () => {
    expect run_command("changes tank --in media").stdout == """
      tank, in media/, from 2024-03-01 to 2024-03-02
        kind                 bytes      about  folder
        moved      -10,737,418,240  -10.0 GiB
        remainder                0        0 B
        total      -10,737,418,240  -10.0 GiB
        Other moves aren't listed.

      """
    expect run_command("changes tank --in media/y").stdout.lines().size == 4
  })
}

test "a move of a folder that's too small to remember counts, and is said to have no note"
    with scenarios {
  with_nights(
    march(1),
    1,
    "500G",
    night => {
      "{80 * gib} films/a, {80 * gib} media/b, 700 {if night == 0 { "films" } else { "media" }}/subs/c"
    },
    () => {
      printed = run_command("changes tank --in media").stdout
      expect printed_bytes(printed, ["moved"]).sum() == 700
        and printed_bytes(printed, ["total"]).sum() == 700
      expect printed.ends_with("  Other moves aren't listed.\n")
    },
  )
}

test "a folder is refused for the days on which it had no history of its own" with scenarios {
  with_nights(
    march(1),
    5,
    "500G",
    night => {
      docs = (1 << 20) + 100 * min(1 + night, 3) + only_if(night >= 4, gib)
      "{80 * gib} films/a.mkv, {docs} docs/report, {1 << 20} notes/todo"
    },
    () => {
      expect_refusal("changes tank --in notes", "too little is remembered about notes/ on tank")
      expect_refusal(
        "changes tank --in docs --days 4",
        "too little is remembered about docs/ on tank before 2024-03-03. Try --days 3",
      )
      expect run_command("changes tank --in docs --days 3").stdout == """
        tank, in docs/, from 2024-03-03 to 2024-03-06
          kind                bytes     about  folder
          jump       +1,073,741,824  +1.0 GiB  docs/   on 2024-03-05
          remainder               0       0 B
          total      +1,073,741,824  +1.0 GiB

        """
    },
  )
}

// An earlier version saved these four nights. On the second, media/x/ left amid ten larger moves.
// On the fourth, 400 bytes came in. media/cam/ gains 10 a night.
const without_ledger =
  "98f28c8982f31feeeb624474616e6b84e75e2ea191a5aecb018606072107b368767b3cd72ce181b5b560608161"
    + "466078244566696c6d7300496d656469612f63616d004161004000456d656469610044612f65390044612f6538"
    + "0044612f65370044612f65360044612f65350044612f65340044612f65330044612f65320044612f6531004461"
    + "2f653000436f6c6400456f6c642f7800476d656469612f7900ae02ed82b1c9834414f9acb5b5a102f4a6b5b51b"
    + "56740d551988131f8c04508804768e511988134566696c6d73834414f9acb5b5a102f4a6b5b51b466e144b1906"
    + "041f32c66367b7cbf060190604496d656469612f63616d834414f9acb5b5a102f4a6b5b51baffa603c198d031f"
    + "47ae5a22410a9a4e198d0344612f6539834414f9acb5b5a102f4a6b5b51b02443726198c031fe9d20ff46605ad"
    + "6b198c0344612f6538834414f9acb5b5a102f4a6b5b51bfa6c51c0198b031fa98ae941d1a3454e198b0344612f"
    + "6537834414f9acb5b5a102f4a6b5b51ba05815ac198a031f426637fb84c0b59e198a0344612f6536834414f9ac"
    + "b5b5a102f4a6b5b51bef928fff1989031fdf4741d9c687dee119890344612f6535834414f9acb5b5a102f4a6b5"
    + "b51b0ca561071988031f31d9de67689b5eda19880344612f6534834414f9acb5b5a102f4a6b5b51b0511757019"
    + "87031fa2933ad9c0f4d97519870344612f6533834414f9acb5b5a102f4a6b5b51bb3f7a97c1986031f819e69b0"
    + "6048f5c119860344612f6532834414f9acb5b5a102f4a6b5b51b8832aa321985031f4b806727dcce7830198503"
    + "44612f6531834414f9acb5b5a102f4a6b5b51b78b290f31984031f35bf4e79b9f13f9c19840344612f65308344"
    + "14f9acb5b5a102f4a6b5b51b37a833b01990011f65548617046d7060199001476d656469612f79834414f9acb5"
    + "b5a102f4a6b5b51bea30c42e192c011fbcfaf64e1be148fa192c01456f6c642f78001a000010837aadecd022eb"
    + "6078244566696c6d7382b01a63ec6060496d656469612f63616d82b01a63ec606619484d0a19494d0a194a4d0a"
    + "416182b01a63ec60604082b01a63ec6060456d6564696182b01a63ec606044612f653982b01a63ec606044612f"
    + "653882b01a63ec606044612f653782b01a63ec606044612f653682b01a63ec606044612f653582b01a63ec6060"
    + "44612f653482b01a63ec606044612f653382b01a63ec606044612f653282b01a63ec606044612f653182b01a63"
    + "ec606044612f653082b01a63ec6060436f6c6482b01a63ec6060456f6c642f7882b01a63ec6060476d65646961"
    + "2f7982b01a63ec6060a404c8043407288eb2c519813d60e019474d198b3daa04610ab815b5b555e744612f6539"
    + "44612f6439198d030144612f653844612f6438198c030144612f653744612f6437198b030144612f653644612f"
    + "6436198a030144612f653544612f64351989030144612f653444612f64341988030144612f653344612f643319"
    + "87030144612f653244612f64321986030144612f653144612f64311985030144612f653044612f643019840301"
    + "e019484d19953d60e019494d199f3da104610ab815b5b555e7476d656469612f7944646c2f7919900101e0194a"
    + "4d1a00004081f31f61b202027a5b91e019474de019474de019474de019474de019474de019474de019474de019"
    + "474de019474de019474de019474de019474de019474de019474de019474de019474de019474de019474d"

test "nights from an earlier version are answered for if their notes show what moved"
    with scenarios {
  with_tool(() => {
    write_file(state_file, codec.from_hex(without_ledger) else panic("it's hex"))
    expect run_command("changes tank").stdout.starts_with("tank, from 2024-03-01 to 2024-03-04\n")
    expect_refusal(
      "changes tank --in media",
      "too little is remembered about media/ on tank before 2024-03-02. Try --days 2",
    )
    printed = run_command("changes tank --in media --days 2").stdout
    expect printed_bytes(printed, ["moved"]).sum() == 400
      and printed_bytes(printed, ["total"]).sum() == 420

    record_on(march(5), "5000\tfilms/a\n1040\tmedia/cam/v\n400\tseen/y/y\n", "")
    expect run_command("changes tank").stdout.starts_with("tank, from 2024-03-01 to 2024-03-05\n")
    expect run_command("changes tank --in media").exit_code == 2
    later = run_command("changes tank --in media --days 3").stdout
    expect not later.contains("  moved  ") and printed_bytes(later, ["total"]).sum() == 30
  })
}

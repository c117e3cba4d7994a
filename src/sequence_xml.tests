import ./helpers { Day, xml_of }

// The file, without the line breaks between its elements.
fn unbroken(xml: Str) -> Text { xml.replace(">\n", ">") }

// What's inside each element of this kind.
fn contents(xml: Str, tag: Str) -> List<Text> {
  xml.split_text("<{tag}>").list()[1..].map(rest => "{rest.cut_text("</{tag}>").0}")
}

test "the file has the form that was asked for" {
  timeline = Day(
    ["A,A1.MP4,10:00:00,1500,25,1", "D,D1.MP4,09:00:00,600,59.94,0"],
    ["Clap, A A1.MP4 100"],
    extra_column: "channels",
  ).timeline()
  expected = """
    <?xml version="1.0" encoding="UTF-8"?>
    <!DOCTYPE xmeml>
    <xmeml version="4"><project><name>Wedding</name><children>
      <sequence id="sequence-1">
        <name>Wedding</name><duration>1500</duration>
        <rate><timebase>25</timebase><ntsc>FALSE</ntsc></rate>
        <media>
          <video>
            <format><samplecharacteristics>
              <rate><timebase>25</timebase><ntsc>FALSE</ntsc></rate>
              <width>1920</width><height>1080</height><pixelaspectratio>square</pixelaspectratio>
            </samplecharacteristics></format>
            <track>
              <clipitem id="item-1">
                <name>A1.MP4</name><duration>1500</duration>
                <rate><timebase>25</timebase><ntsc>FALSE</ntsc></rate>
                <start>0</start><end>1500</end><in>0</in><out>1500</out>
                <file id="file-1">
                  <name>A1.MP4</name><pathurl>file:///day/A/A1.MP4</pathurl>
                  <rate><timebase>25</timebase><ntsc>FALSE</ntsc></rate><duration>1500</duration>
                  <media><video/><audio><channelcount>1</channelcount></audio></media>
                </file>
                <link><linkclipref>item-1</linkclipref></link>
                <link><linkclipref>item-1-1</linkclipref></link>
              </clipitem>
            </track>
          </video>
          <audio>
            <track>
              <clipitem id="item-1-1">
                <name>A1.MP4</name><duration>1500</duration>
                <rate><timebase>25</timebase><ntsc>FALSE</ntsc></rate>
                <start>0</start><end>1500</end><in>0</in><out>1500</out>
                <file id="file-1"/>
                <sourcetrack><mediatype>audio</mediatype><trackindex>1</trackindex></sourcetrack>
                <link><linkclipref>item-1</linkclipref></link>
                <link><linkclipref>item-1-1</linkclipref></link>
              </clipitem>
            </track>
          </audio>
        </media>
        <marker><name>Clap</name><in>100</in><out>-1</out></marker>
      </sequence>
      <bin><name>Not placed</name><children>
        <clip id="clip-2">
          <name>D1.MP4 [unsynchronized]</name><duration>600</duration>
          <rate><timebase>60</timebase><ntsc>TRUE</ntsc></rate>
          <file id="file-2">
            <name>D1.MP4</name><pathurl>file:///day/D/D1.MP4</pathurl>
            <rate><timebase>60</timebase><ntsc>TRUE</ntsc></rate><duration>600</duration>
            <media><video/></media>
          </file>
        </clip>
      </children></bin>
    </children></project></xmeml>
    """
  expect unbroken(xml_of(timeline)) == expected.lines().map(line => line.trim()).join("")
}

test "items have the sequence's rate, and a file has its own if it's video at a usual rate" {
  day = Day(
    [
      "A,A1,10:00:00,108000,29.97,", "B,B1,12:00:00,86400,23.976,0",
      "R,R1,00:00:00,172800000,48000,1",
    ],
    ["Clap, A A1 300, B B1 0, R R1 0"],
    extra_column: "channels",
  )
  xml = unbroken(xml_of(day.timeline()))
  rate = "<rate><timebase>30</timebase><ntsc>TRUE</ntsc></rate>"
  expect xml.contains("<name>Wedding</name><duration>108300</duration>{rate}")
  expect xml.count("{rate}<start>") == 5
  expect contents(xml, "start") == ["0", "300", "0", "0", "300"]
  expect contents(xml, "end") == ["108000", "108300", "108000", "108000", "108192"]
  expect contents(xml, "trackindex") == ["1", "2", "1"]
  expect xml.contains("B1</pathurl>{rate.replace("30", "24")}<duration>86400</duration>")
  expect xml.contains("R1</pathurl>{rate}<duration>107892</duration><media><audio>")

  // Only A1 has several items, and nothing is left for the bin.
  expect contents(xml, "linkclipref").join("") == "item-1item-1-1item-1-2".repeat(3)
  expect xml.count("<pathurl>") == 3 and not xml.contains("<bin>")
}

test "a gap's marker has an end, and a moment's doesn't" {
  day = Day(["A,A1,10:00:00,25,25", "A,A2,10:00:03,25,25"], ["Q&A, A A2 1"])
  xml = unbroken(xml_of(day.timeline()))
  expect contents(xml, "marker")
    == ["<name>Gap</name><in>25</in><out>75</out>", "<name>Q&amp;A</name><in>76</in><out>-1</out>"]
}

test "a file's address is absolute and percent-encoded, and its name is as written" {
  day = Day(
    [
      "A,=R&J <1>.MP4,10:00:00,1500,25,",
      "A,A2,10:01:00,1500,25,card 2/Zoë #2.MP4",
      "A,A3,10:02:00,1000,12.5,/Volumes/SSD/100%.MP4",
    ],
    extra_column: "path",
  )
  xml = unbroken(xml_of(day.timeline()))
  expect contents(xml, "name")[2] == "=R&amp;J &lt;1&gt;.MP4"
  expect contents(xml, "pathurl") == [
    "file:///day/A/%3DR%26J%20%3C1%3E.MP4", "file:///day/card%202/Zo%C3%AB%20%232.MP4",
    "file:///Volumes/SSD/100%25.MP4",
  ]
  expect xml.contains("<start>3000</start><end>5000</end><in>0</in><out>2000</out>")
  expect xml.contains(
    "</pathurl><rate><timebase>25</timebase><ntsc>FALSE</ntsc></rate><duration>2000</duration>"
  )
}

test "any folder has an address, and a device's name can't make a path absolute" {
  clip = Day(["A,a-b_c.~,10:00:00,1,25"]).clips()[0]
  expect address(clip, "/") == "file:///A/a-b_c.~"
  expect address(clip, ['/', 0xeb]) == "file:///%EB/A/a-b_c.~"
  expect address(Clip { ..clip, device: "/A" }, "/day") == "file:///day//A/a-b_c.~"
}

test name_element {
  "a\tb\r\nc ]]> 'd\""               => "<name>a\tb&#13;\nc ]]&gt; 'd\"</name>"
  "\u{0}\u{1f}\u{fffe}\u{ffff}"      => "<name>\u{fffd}\u{fffd}\u{fffd}\u{fffd}</name>"
  "\u{7f}\u{85}\u{e000}\u{10ffff}💍" => "<name>\u{7f}\u{85}\u{e000}\u{10ffff}💍</name>"
}

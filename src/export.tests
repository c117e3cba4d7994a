import ./helpers { clap, clip_csv, clips_of, kiss, sheet_of }

test "every clip has a row, and an unsynchronized one has no position" {
  expect to_csv(Timeline.of(clips_of(clip_csv), sheet_of([clap, kiss]))).lines() == [
    "device,clip,status,drift_ppm,start_seconds,end_seconds,start_frame,end_frame,timecode,timeline_rate,reference_clock",
    "Main,A1,reference,,0.000000,3600.000000,0,90000,00:00:00:00,25,10:00:00.000",
    "Main,A2,reference,,7200.000000,10800.000000,180000,270000,02:00:00:00,25,12:00:00.000",
    "Side,B1,synchronized,49.998,1800.000000,5399.820009,45000,134996,00:30:00:00,25,10:30:00.000",
    "Side,B2,synchronized,49.998,8999.640018,12599.460027,224991,314987,02:29:59:16,25,12:29:59.640",
    "Sound,S1,unsynchronized,,,,,,,,", "Drone,D1,unsynchronized,,,,,,,,",
  ]
}

test "clips that follow each other at 29.97 still meet on the same frame after ten hours" {
  reel = clips_of("""
    device,clip,start,frames,rate
    Main,B,11:00:00;00,7,29.97
    Main,A,01:00:00;00,1078920,29.97
    """)
  expect rows(Timeline.of(reel, sheet_of([]))).map(row => row[6..10].join(" "))
    == ["1078920 1078927 09:59:24:00 30000/1001", "0 1078920 00:00:00:00 30000/1001"]
}

test "a name can't add a column or run as a formula" {
  odd = clips_of("device,clip,start,frames,rate\nMain,\"=1,2\",1:00:00,1,25")
  expect to_csv(Timeline.of(odd, sheet_of([]))).contains(`"Main","'=1,2","reference"`)
}

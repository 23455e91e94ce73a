// Saves that real builds wrote, of each kind that earlier_saves.stet lists. Keep their bytes as
// they are, since a daemon's state file has to outlast an upgrade.

import codec
import ../helpers { feed, monsoon_settings, network_of }
import ../raingauge { Network }
import ../station { Settings }
import ../window { Period }

fn from_hex(lines: Str) -> List<u8> {
  codec.from_hex(lines.replace("\n", "")) else panic("it's hex")
}

// Station 1 is 20 mm into a storm at 10:30, after one of 60 mm. Station 2 has never reported.
pub fn unbroken_network() -> Network {
  periods: List<Period> = [
    Period { length: 1800 },
    Period { length: 43_200, counts_outages: true, thresholds: [90_000] },
    Period { length: 86_400, counts_outages: true },
  ]

  var network = network_of([1, 2], Settings { ..monsoon_settings, periods })
  _ = feed(edit network, "0:00 4000, 3:00 4120, 10:00 4120, 10:15 4140, 10:30 4160")
  network
}

// That network, saved before thresholds could be changed.
pub const fixed_thresholds_open_storm: List<u8> = from_hex("""
  5241494e53415645010000004f02000000000000819a476401838f4207b26ef98764099715ba3cc29832a1a9a1f8bbe0
  00e0e00087bd0329100356735f156b72a769e90a189619d00719b0041a000001183c19f401828f42d8c619401019a893
  84fc0c8e0e97176fc100a303843eebb2c5b5004019080701ea01905f010019c0a801401a80510188ca139e22f461cbb9
  cec08bc6f7cb7df318286019a08c86ca13241ff4612073f7cbafe91419a893192490c0828f19102700000019204ea305
  0b04aa651c9cf7cbcddea203241ff461f7cb19249019a08c19102719a89319249019102783241ff461f7cb19a89319a0
  8c19204e0019204e83843eebb2c5b50040190807a203241ff461f7cb19249019a08c19102719a8931924901910278324
  1ff461f7cb19a89319a08c19204e0019204e83843eebb2c5b501ea01905f010019c0a8a203241ff461f7cb19249019a0
  8c19102719a89319249019102783241ff461f7cb19a89319a08c19204e0019204e83843eebb2c5b501401a8051011960
  54817df3a1050b04aa651c9cf7cbcddea303241ff461f7cb19302a001960ea19249019a08c19102719a8931924901910
  2783241ff461f7cb19a893001a803801001a80380183843eebb2c5b501ea01905f010019c0a802838f4207b26ef98764
  099715ba3cc29832a1a9a1f8bbe000e0e00087bd0329100356735f156b72a769e90a189619d00719b0041a000001183c
  19f401e084fc0c8e0e97176fc100a303843eebb2c5b5004019080701ea01905f010019c0a801401a805101e019605481
  7df3a1050b04aa651c9cf7cbcdde60e0000083843eebb2c5b501ea01905f010019c0a857060879
  """)

// A station of hosts/c/ingest.c, but with no thresholds for 24 hours, after 0:00 4000, 3:00 4120
// and 10:00 4120. It was saved before thresholds could be changed.
pub const fixed_thresholds_closed_storm: List<u8> = from_hex("""
  5241494e5341564501000000c700000000000000819a476201838f4207b26ef98764099715ba3cc29832a1a9a1f8bbe
  000e082ca13b81500828f42d8c619181019302a0087bd0329100356735f156b72a769e90a189619d00719b0041a0000
  01183c19f401828f42d8c619181019a08c84fc0c8e0e97176fc1197062a303843eebb2c5b500e901983a19840300e90
  2307550c319100e01401a805101e0196054817df3a2050b04aa651c9cf7cbcdde60e01960ea0083843eebb2c5b500e9
  01983a19840360e01960ea0083843eebb2c5b500e902307550c319100ed844db8e
  """)

// The same station, saved as version 1 once thresholds could be changed.
pub const version_1_closed_storm: List<u8> = from_hex("""
  5241494e5341564501000000f500000000000000819a476201838f4207b26ef98764099715ba3cc29832a1a9a1f8bbe
  000e082ca13b81500828f42d8c619181019302a0087bd0329100356735f156b72a769e90a189619d00719b0041a0000
  01183c19f401828f42d8c619181019a08c84fc0c8e0e97176fc1197062a303843eebb2c5b500e901983a19840300e90
  2307550c319100e01401a805101e0196054817df3a3050b04aa651c9cf7cbcdde60e01960ea0083843eebb2c5b500e9
  01983a19840360e01960ea0083843eebb2c5b500e902307550c319100ea103241ff461f7cb19302a001960ea83241ff
  461f7cb19302a001960ea001960ea83843eebb2c5b501401a80510106e813f5
  """)

// Station 1 has an open storm with gaps, a count before a fall, a disputed outage and a held
// reading.
pub fn eventful_network() -> Network {
  var network = network_of([1])
  _ = feed(edit network, "0:00 4000, 0:15 4040, 0:30 4062, 0:45 2, 1:30 2, 1:30 9, 1:45 31000")
  network
}

// That network, saved as version 1.
pub const version_1_eventful: List<u8> = from_hex("""
  5241494e53415645010000004102000000000000819a476201838f4207b26ef98764099715ba3cc29832a1a9a1f8bb19
  de0f01828f42d8c6191879199c1882ca13b81500828f42d8c602198c0a0187bd0329100356735f156b72a769e90a1896
  19d00719b0041a000001183c19f401828f42d8c60219181584fc0c8e0e97176fc1198c0aa303843eebb2c5b500e90198
  3a19840300e902307550c319100e01ea01a08601001a80510188ca139e22f461cbb9cec08bc6f7cb7df31840a206ca13
  241ff4612073f7cbafe902198c0a190807c0add819e8030000191815198c0ac0ce6100010086ca13241ff4612073f7cb
  afe902198c0a190807c0add819e80300010019007da3050b04aa651c9cf7cbcdde6083241ff461f7cb1984030019204e
  000083843eebb2c5b500e901983a198403a103241ff461f7cb198c0a19080719e80383241ff461f7cb198c0a0019007d
  0019e80383843eebb2c5b500e902307550c319100ea303241ff461f7cb1984030019204e19080719840319f82a198c0a
  19080719e80383241ff461f7cb198c0a0019007d0019007d83843eebb2c5b501ea01a08601001a805101196054817df3
  a3050b04aa651c9cf7cbcdde6083241ff461f7cb1984030019204e000083843eebb2c5b500e901983a198403a103241f
  f461f7cb198c0a19080719e80383241ff461f7cb198c0a0019007d0019e80383843eebb2c5b500e902307550c319100e
  a303241ff461f7cb1984030019204e19080719840319f82a198c0a19080719e80383241ff461f7cb198c0a0019007d00
  19007d83843eebb2c5b501ea01a08601001a805101d9de5069
  """)

// Station 1 was restored from `fixed_thresholds_closed_storm`. It then jumped to 3992 and stayed
// there until 11:00, and a late reading showed 4000.
pub const version_2_doubts: List<u8> = from_hex("""
  5241494e5341564502000000ed00000000000000819a4762018453118f4207b26ef982ebbad8c64300000119a08c8a6
  4099715ba3c7e5fc29832a1a9a1f8bb44c755eee000e0828f42d8c619181019a08ce00087bd0329100356735f156b72
  a769e90a189619d00719b0041a000001183c19f401828f42d8c619980f19b09a19a89319a00f84fc0c8e0e97176fc11
  90807a303843eebb2c5b500e901983a19840300e902307550c319100e01401a805101e0196054817df3a3050b04aa65
  1c9cf7cbcdde60e01960ea0083843eebb2c5b500e901983a19840360e01960ea0083843eebb2c5b500e902307550c31
  9100e60e0000083843eebb2c5b501401a805101f8092b31
  """)

// `eventful_network`, once its 60-minute period had been given just a threshold of 20 mm.
pub const version_2_new_thresholds: List<u8> = from_hex("""
  5241494e53415645020000004902000000000000819a4762018453118f4207b26ef9e08a64099715ba3c7e5fc29832a1
  a9a1f8bb44c755ee19de0f01828f42d8c6191879199c18e082ca13b81500828f42d8c602198c0a0187bd032910035673
  5f156b72a769e90a189619d00719b0041a000001183c19f401828f42d8c602191815199c18e084fc0c8e0e97176fc119
  8c0aa303843eebb2c5b500e901983a19840300e901204e19100e01ea01a08601001a80510188ca139e22f461cbb9cec0
  8bc6f7cb7df31840a206ca13241ff4612073f7cbafe902198c0a190807c0add819e8030000191815198c0ac0ce610001
  0086ca13241ff4612073f7cbafe902198c0a190807c0add819e80300010019007da3050b04aa651c9cf7cbcdde608324
  1ff461f7cb1984030019204e000083843eebb2c5b500e901983a198403a103241ff461f7cb198c0a19080719e8038324
  1ff461f7cb198c0a0019007d0019e80383843eebb2c5b500e901204e19100ea303241ff461f7cb1984030019204e1908
  0719840319f82a198c0a19080719e80383241ff461f7cb198c0a0019007d0019007d83843eebb2c5b501ea01a0860100
  1a805101196054817df3a3050b04aa651c9cf7cbcdde6083241ff461f7cb1984030019204e000083843eebb2c5b500e9
  01983a198403a103241ff461f7cb198c0a19080719e80383241ff461f7cb198c0a0019007d0019e80383843eebb2c5b5
  00e901204e19100ea303241ff461f7cb1984030019204e19080719840319f82a198c0a19080719e80383241ff461f7cb
  198c0a0019007d0019007d83843eebb2c5b501ea01a08601001a8051019756e5db
  """)

// Bytes that earlier releases wrote, for saving.tests. Users hold saves like them, so never
// regenerate them.
import codec

// This is from the first release.
pub fn first_release_sketch() -> List<u8> { from_hex(first_release_hex) }

// The last release with no checksums wrote these, for `sample_sketch` and `sample_window`.
pub fn unchecked_sample_sketch() -> List<u8> { from_hex(sketch_hex) }
pub fn unchecked_sample_window() -> List<u8> { from_hex(window_hex) }

fn from_hex(lines: [Text]) -> List<u8> {
  codec.from_hex(lines.join("")) else panic("the sample isn't hex")
}

const first_release_hex: List<Text> = [
  "843128726a3eb63df66346616e7468656d4662616c6c6164400284ae61c9a0e9ecddf804",
  "10500707070707070707070707070707070719bc02eb0b4040084102800120c000801a08",
  "200007000120040042061109800000068404123000040180002800200000080840000100",
  "01440216100804000a91204022104002500000004002a000200880a20440082040600810",
  "802004",
]

const sketch_hex: List<Text> = [
  "843128726a3eb63df66141610584ae61c9a0e9ecddf8101900015000000000000000000000000000000000190010eb",
  "1840000000000001000000340012000000000004000000000000000000000000000000000008000000000000080000",
  "0000000000000000004001000080000000000000000000000000000100000000080000000000000000004000000010",
  "0000000000000000000010000000000000000200100000002000000100000000010000000000000000000000000000",
  "0000000000000008400000000000000000000000000000000020000000000000200000400804000800000000000000",
  "2000000000000000010000000000000000000000000400000100000400000800000000000002000000000800000000",
  "0004000000200000000010000000000000000001000000000001002000000000000000000000000000000000000000",
  "0000000000200100200000024000000000800000100000000004000000001000000000000000000000000000000080",
  "0000040001000000000000003000000800000000000000000000000000010000020000000000000280000000010000",
  "000000000000080000002000010000000000040a000000000000000204000000000000000000000800008000200008",
  "0000001100000000000004000000000840000000000000000100000000000000000000000000000000000000000000",
  "4000000400002000000000200080000400000008080000000010000010000000000000000000000000000000",
]

const window_hex: List<Text> = [
  "83263b568195d019100e63843128726a3eb63df66141620584ae61c9a0e9ecddf81019000150000000000000000000",
  "00000000000000190010eb184000000208000000000000000000000000000000804000008000010000100000840020",
  "0000080000202000000010000000000800000000800000040400000000000004000000000800000240000002008002",
  "000000000000048000000090000000008001010000000000000000010000000000000a020400008000200080000040",
  "8400000000000104001000000000000000000004000000008c00000001000000000000000000000000048020008000",
  "0000001040000000000000004000000400000000180208000000000040200000200000000460080000000000000000",
  "0020001100000000002000000000000000000000200002000000000000000000000000000000080000000000000000",
  "0000000000000000008000081400000000000042084020080200090080200000000000000010002000800000080040",
  "00000844500000004600002308000000000000000c0008400000000000200080000088805000000000020000880004",
  "0004000000000820202000880000000040000000000100000010090000008000000081000000000800000000800000",
  "000000000000000000000000000000000402002000002000000020100000004000c000000400400004000000000800",
  "2000200000000000000011000400000080000000000000000040000000010000000100000815010000001000000000",
  "0000000020000000843128726a3eb63df662416141620584ae61c9a0e9ecddf8101900015000000000000000000000",
  "000000000000190010eb18400000020800010000003400120000000000040080400000800001000010000084002000",
  "08080000202000080010000000000800000000c0010004840000000000000400000000080001024000000a00800200",
  "0000000000448000001090000000008001010000100000000000010002001000000a22040001800020008100004084",
  "00000000000104001000000000000000000844000000008c0000000100000000000000200000000004802000804008",
  "040018400000000000002040000004000000011802080000000000402000002400000104600c000008000000000000",
  "2200110000080000200000040000002000000020100200000000000000010000000000010028000000000000000000",
  "0000000000000000800008140000002001006208402248020009008020001000000000041000200090000008004000",
  "000844500000004600802308040001000000000c000870000008000020008000008880500000000102000288000400",
  "04000280000820212000880000000040080000002100010010090000048a00000081000000020c0000000080000000",
  "0000080000800020000800000011000402002000042000000028500000004000c00001040040000400000000080020",
  "0020000000000000001140040004008020000000002000804004000001080800010000181501100000100000000000",
  "00000020000000843128726a3eb63df662416141620584ae61c9a0e9ecddf810190001500000000000000000000000",
  "0000000000190010eb1840000002080001000000340012000000000004008040000080000100001000008400200008",
  "080000202000080010000000000800000000c0010004840000000000000400000000080001024000000a0080020000",
  "00000000448000001090000000008001010000100000000000010002001000000a2204000180002000810000408400",
  "000000000104001000000000000000000844000000008c000000010000000000000020000000000480200080400804",
  "0018400000000000002040000004000000011802080000000000402000002400000104600c00000800000000000022",
  "0011000008000020000004000000200000002010020000000000000001000000000001002800000000000000000000",
  "0000000000000080000814000000200100620840224802000900802000100000000004100020009000000800400000",
  "0844500000004600802308040001000000000c00087000000800002000800000888050000000010200028800040004",
  "000280000820212000880000000040080000002100010010090000048a00000081000000020c000000008000000000",
  "00080000800020000800000011000402002000042000000028500000004000c0000104004000040000000008002000",
  "2000000000000000114004000400802000000000200080400400000108080001000018150110000010000000000000",
  "0000200000001a20a107",
]

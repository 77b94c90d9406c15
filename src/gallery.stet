// The pictures that come with the program.
import ./grid { Picture }
import ./mosaic

pub type Subject = boat | duck | fish | heart | house | mushroom | rainbow | tulip

pub fn Subject.picture(self) -> Picture {
  mosaic.parse(rows(self).replace("/", "\n")) catch _ { panic("the gallery's mosaics are valid") }
}

table rows(subject: Subject) -> Str {
  :boat     => "yyccrccc/yyc.rrcc/cc..rrrc/c...rrrr/cccckccc/cmmmmmmc/bbmmmmbb/bbbbbbbb"
  :duck     => "c..cyyyc/ccccykyr/ccccyyyr/ycccyycc/yyyyyyyc/yyrryyyc/byyyyybb/bbbbbbbb"
  :fish     => "c.cccccc/cccrrccc/ccyyyycr/cykyryrr/cyyyryrr/ccyyyycr/gccrcccg/ggbbbbgg"
  :heart    => "yrryyrry/rmmrrmmr/rm.mmmmr/rmmmmmmr/yrmmmmry/gyrmmryg/bgyrrygb/bbgyygbb"
  :house    => "cccrrckc/ccrrrrkc/crrrrrrc/rrrrrrrr/cyyyyyyc/cybyymyc/cyyyymyc/gggggggg"
  :mushroom => "ccrrrrcc/cr.rrrrc/rrrrr.rr/r.rrrrrr/cmmyymmc/cccyyccc/gccyycgc/gggggggg"
  :rainbow  => "ccccrrrr/ccrrryyy/crryyygg/cryygggb/rrygggbb/ryygbbmm/rygbbm../rygbm..."
  :tulip    => "cmcmcmcy/cmmmmmcc/cmrrrmcc/ccmmmccc/gccgcccc/ggcgcggc/cgggggcc/kkkgkkkk"
}

expect each(Subject.all).picture().side == 8

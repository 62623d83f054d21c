// The analyses that the command's tests share. A material that a test doesn't put in the recipe or
// the stock has no effect on the sheet, unless it has a kind.

// Each material's cells, by their headings.
pub data Shelf { materials: Map<Text, Map<Text, Text>> = Map() }

pub const studio = Shelf {}.plus("""
  Delft frit: SiO2=56.5 Al2O3=7.5 B2O3=13.5 Na2O=7.2 K2O=2.3 CaO=11.8 MgO=1.2
  Twin frit: SiO2=56.5 Al2O3=7.5 B2O3=13.5 Na2O=7.2 K2O=2.3 CaO=11.8 MgO=1.2
  Majolica frit: SiO2=55.7 Al2O3=11.6 B2O3=12.1 Na2O=6.5 K2O=2.1 CaO=10.8 MgO=1.2
  Soft frit: SiO2=52.5 Al2O3=7.8 B2O3=14.9 Na2O=7.9 K2O=2.6 CaO=13 MgO=1.3
  Soda frit: SiO2=46.5 B2O3=23.1 Na2O=10.3 CaO=20.1
  Borax frit: SiO2=52 Al2O3=7.8 B2O3=21 Na2O=12 K2O=1.2 CaO=6
  Calcium borate frit: SiO2=18 Al2O3=5 B2O3=50 CaO=27
  Frit 3124: SiO2=55.3 Al2O3=9.9 B2O3=13.7 Na2O=6.3 K2O=0.7 CaO=14.1
  Frit 3134: SiO2=46.5 B2O3=23.1 Na2O=10.3 CaO=20.1
  Frit 3195: SiO2=48.4 Al2O3=12.1 B2O3=22.4 Na2O=5.7 CaO=11.3 MgO=0.1
  Frit 3249: SiO2=42.1 Al2O3=13.3 B2O3=28.9 CaO=3.5 MgO=12.2
  Barium frit: SiO2=50 Al2O3=8 B2O3=12 Na2O=6 CaO=9 BaO=15
  Lead bisilicate: SiO2=33 Al2O3=2 PbO=65
  Potash feldspar: SiO2=66.3 Al2O3=18.4 Na2O=2.7 K2O=11.8 CaO=0.3 Fe2O3=0.1 LOI=0.4
  Soda feldspar: SiO2=68.5 Al2O3=19 Na2O=9.8 K2O=0.6 CaO=1.5 Fe2O3=0.1 LOI=0.5
  Nepheline syenite: SiO2=60.2 Al2O3=23.6 Na2O=10.5 K2O=4.7 CaO=0.4 Fe2O3=0.1 LOI=0.5
  Spar: SiO2=68 Al2O3=17 Na2O=3 K2O=11 BaO=0.6 LOI=0.4
  Kaolin: SiO2=47.3 Al2O3=37.2 Na2O=0.1 K2O=1.6 CaO=0.1 MgO=0.3 Fe2O3=0.7 LOI=12.7
  Ball clay: SiO2=55 Al2O3=29 Na2O=0.3 K2O=2.3 CaO=0.3 MgO=0.4 TiO2=1.2 Fe2O3=1.1 LOI=10.4
  Bentonite: SiO2=59 Al2O3=20 Na2O=3 K2O=1 CaO=1 MgO=2 Fe2O3=3.5 LOI=10.5
  Quartz: SiO2=99.7 Al2O3=0.1 LOI=0.2
  Alumina hydrate: Al2O3=65.4 LOI=34.6
  Whiting: CaO=55.8 MgO=0.3 LOI=43.9
  Wollastonite: SiO2=51 Al2O3=0.5 CaO=46 MgO=0.6 Fe2O3=0.3 LOI=1.6
  Dolomite: CaO=30.5 MgO=21.7 LOI=47.8
  Talc: SiO2=62.5 Al2O3=0.5 CaO=0.3 MgO=31.2 Fe2O3=0.5 LOI=5
  Colemanite: SiO2=5 B2O3=40 CaO=27 MgO=2 SrO=1 LOI=25
  Borax: B2O3=36.5 Na2O=16.3 LOI=47.2
  Soda ash: Na2O=58.5 LOI=41.5
  Bone ash: CaO=55.8 P2O5=42.4 LOI=1.8
  Wood ash: SiO2=12 Al2O3=2 Na2O=1 K2O=10 CaO=35 MgO=5 P2O5=4 Fe2O3=1 MnO=1.5 LOI=28.5
  Barium carbonate: BaO=77.7 LOI=22.3
  Red lead: PbO=97.6 LOI=2.4
  Tin oxide: SnO2=100
  Rutile: TiO2=90 Fe2O3=10
  Red iron: SiO2=3 Fe2O3=95 LOI=2
  Iron oxide: Fe2O3=100
  Manganese: MnO=81.6 LOI=18.4
  Cobalt carbonate: CoO=63 LOI=37
  Cobalt oxide: CoO=93.35 LOI=6.65
  CMC gum: LOI=100
  Dextrin: LOI=99.5
  Starch: LOI=100
  Gum arabic: K2O=1 CaO=1.5 MgO=0.5 LOI=97
  """)

// Another potter gets five of those materials from other suppliers.
pub const workshop = studio.plus("""
  Barium frit: SiO2=54 Al2O3=9.5 B2O3=13.5 CaO=14 BaO=3
  Potash feldspar: SiO2=68.5 Al2O3=17 Na2O=3 K2O=10 LOI=0.3
  Kaolin: SiO2=45.7 Al2O3=37.4 Na2O=0 K2O=0.3 CaO=0.2 MgO=0.1 TiO2=0.4 P2O5=0.2 Fe2O3=0.8 LOI=13.9
  Ball clay: SiO2=55.2 Al2O3=27.9 K2O=1 LOI=12.6
  Bentonite: LOI=10
  """)

// Each row adds a material, or changes just the cells that it gives of one that's there.
pub fn Shelf.plus(self, rows: Str) -> Shelf {
  var materials = copy @materials
  for row in rows.lines() {
    (name, some(cells)) = row.cut(':') else panic("a row begins with a name")
    edit material = materials.get_or_insert(name, Map())
    for cell in cells.words() {
      (heading, some(value)) = cell.cut('=') else panic("a cell has a heading")
      material[heading] = value
    }
  }

  Shelf { materials }
}

// The file has a column for each heading that's used.
pub fn Shelf.analyses(self) -> Text {
  headings = Set.of(@materials.values().flat_map(cells => cells.keys())).keys()
  rows = @materials.map((name, cells) => {
    "{name},{headings.map(heading => Text(cells.get(heading) else "")).join(",")}"
  })

  "material,{headings.join(",")}\n{rows.join("\n")}"
}

expect Shelf {}.plus("Lime: CaO=56 LOI=4\nSand: SiO2=100").plus("Lime: LOI=44").analyses()
  == "material,CaO,LOI,SiO2\nLime,56,44,\nSand,,,100"

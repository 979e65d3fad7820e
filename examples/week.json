{
  "results_date": "2027-03-01",
  "max_plates": 3,
  "panels": [
    {
      "name": "wheat-2k",
      "controls": ["A1", "H12"],
      "reagent_wells": 400,
      "plate_cost": 420.0,
      "well_cost": 3.5
    },
    {
      "name": "rust-genes",
      "controls": ["A1", "B1", "G12", "H12"],
      "reagent_wells": 96,
      "plate_cost": 150,
      "well_cost": 1.25
    },
    {
      "name": "barley-1k",
      "controls": ["A1", "H12"],
      "reagent_wells": 200,
      "plate_cost": 380,
      "well_cost": 3,
      "min_fill_percent": 60
    }
  ],
  "customers": [
    {"name": "Northfield Seeds"},
    {"name": "Vale Cereals", "max_samples": 80},
    {"name": "Hill Farm"}
  ],
  "orders": [
    {
      "id": "N-101",
      "customer": "Northfield Seeds",
      "panels": ["wheat-2k"],
      "deadline": "2027-03-05",
      "families": [
        {
          "parents": ["Avon", "Brue"],
          "offspring": [
            "AB01", "AB02", "AB03", "AB04", "AB05", "AB06", "AB07", "AB08", "AB09", "AB10",
            "AB11", "AB12", "AB13", "AB14", "AB15", "AB16", "AB17", "AB18", "AB19", "AB20",
            "AB21", "AB22", "AB23", "AB24", "AB25", "AB26", "AB27", "AB28", "AB29", "AB30",
            "AB31", "AB32", "AB33", "AB34", "AB35", "AB36", "AB37", "AB38", "AB39", "AB40",
            "AB41", "AB42", "AB43", "AB44", "AB45", "AB46", "AB47", "AB48", "AB49", "AB50",
            "AB51", "AB52", "AB53", "AB54", "AB55", "AB56", "AB57", "AB58", "AB59", "AB60",
            "AB61", "AB62", "AB63", "AB64", "AB65", "AB66", "AB67", "AB68", "AB69", "AB70",
            "AB71", "AB72", "AB73", "AB74", "AB75", "AB76", "AB77", "AB78", "AB79", "AB80",
            "AB81", "AB82", "AB83", "AB84", "AB85", "AB86", "AB87", "AB88", "AB89", "AB90",
            "AB91", "AB92", "AB93", "AB94", "AB95", "AB96", "AB97", "AB98"
          ]
        },
        {
          "parents": ["Avon", "Cam"],
          "offspring": [
            "AC01", "AC02", "AC03", "AC04", "AC05", "AC06", "AC07", "AC08", "AC09", "AC10",
            "AC11", "AC12", "AC13", "AC14", "AC15", "AC16", "AC17", "AC18", "AC19", "AC20",
            "AC21", "AC22", "AC23", "AC24"
          ]
        }
      ]
    },
    {
      "id": "V-17",
      "customer": "Vale Cereals",
      "panels": ["rust-genes"],
      "deadline": "2027-03-20",
      "is_rerun": true,
      "families": [
        {
          "parents": ["Dart", "Exe"],
          "offspring": [
            "DE01", "DE02", "DE03", "DE04", "DE05", "DE06", "DE07", "DE08", "DE09", "DE10",
            "DE11", "DE12", "DE13", "DE14", "DE15", "DE16", "DE17", "DE18"
          ]
        }
      ]
    },
    {
      "id": "V-21",
      "customer": "Vale Cereals",
      "panels": ["wheat-2k", "rust-genes"],
      "deadline": "2027-03-12",
      "samples": [
        "V01", "V02", "V03", "V04", "V05", "V06", "V07", "V08", "V09", "V10",
        "V11", "V12", "V13", "V14", "V15", "V16", "V17", "V18", "V19", "V20",
        "V21", "V22", "V23", "V24", "V25", "V26", "V27", "V28", "V29", "V30",
        "V31", "V32", "V33", "V34", "V35", "V36", "V37", "V38", "V39", "V40",
        "V41", "V42", "V43", "V44", "V45", "V46", "V47", "V48", "V49", "V50",
        "V51", "V52", "V53", "V54", "V55", "V56", "V57", "V58", "V59", "V60"
      ]
    },
    {
      "id": "V-22",
      "customer": "Vale Cereals",
      "panels": ["wheat-2k"],
      "deadline": "2027-03-26",
      "samples": [
        "W01", "W02", "W03", "W04", "W05", "W06", "W07", "W08", "W09", "W10",
        "W11", "W12", "W13", "W14", "W15", "W16", "W17", "W18", "W19", "W20",
        "W21", "W22", "W23", "W24", "W25", "W26", "W27", "W28", "W29", "W30"
      ]
    },
    {
      "id": "H-3",
      "customer": "Hill Farm",
      "panels": ["wheat-2k"],
      "deadline": "2027-04-02",
      "samples": [
        "HF01", "HF02", "HF03", "HF04", "HF05", "HF06", "HF07", "HF08", "HF09", "HF10",
        "HF11", "HF12", "HF13", "HF14", "HF15", "HF16", "HF17", "HF18", "HF19", "HF20",
        "HF21", "HF22", "HF23", "HF24", "HF25", "HF26", "HF27", "HF28", "HF29", "HF30",
        "HF31", "HF32", "HF33", "HF34", "HF35", "HF36", "HF37", "HF38", "HF39", "HF40"
      ]
    },
    {
      "id": "H-4",
      "customer": "Hill Farm",
      "panels": ["barley-1k"],
      "deadline": "2027-04-09",
      "samples": ["B01", "B02", "B03", "B04", "B05", "B06", "B07", "B08", "B09", "B10", "B11", "B12"]
    }
  ]
}

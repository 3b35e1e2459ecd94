// What large sittings get from the percentile method, and when they miss it.
import server/scenarios { CommandResult, read_file }
import ./exam_files { Cutoff, PlanFile, Scale, papers, question }
import ./machine { run_exam, with_old_tables }

const two_papers = PlanFile {
  papers: papers("AB", out_of: 10),
  shared: [question("Q", "AB", marks: 4)],
}

test "a thousand candidates on each paper are matched by rank, here to the later paper"
    with scenarios {
  plan = PlanFile {
    ..two_papers,
    reference: "B",
    scale: Scale { min: 200, max: 800, step: 10 },
    cutoffs: [Cutoff { name: "Top", score: 780 }],
    min_support: 150,
  }

  scores = """
    A*70 0:0  A*44 1:0  A*72 1:1  A*15 2:0  A*66 2:1  A*49 2:2  A*2 3:0  A*46 3:1  A*50 3:2
    A*21 3:3  A*18 4:1  A*60 4:2  A*41 4:3  A*3 4:4  A*4 5:1  A*39 5:2  A*48 5:3  A*16 5:4  A*3 6:1
    A*24 6:2  A*46 6:3  A*29 6:4  A*16 7:2  A*40 7:3  A*45 7:4  A*2 8:2  A*25 8:3  A*44 8:4  A*5 9:3
    A*38 9:4  A*19 10:4
    B*45 0:0  B*46 1:0  B*32 1:1  B*27 2:0  B*57 2:1  B*18 2:2  B*21 3:0  B*54 3:1  B*33 3:2
    B*8 3:3  B*9 4:0  B*42 4:1  B*41 4:2  B*13 4:3  B*1 4:4  B*5 5:0  B*25 5:1  B*52 5:2  B*27 5:3
    B*3 5:4  B*17 6:1  B*51 6:2  B*39 6:3  B*5 6:4  B*4 7:1  B*27 7:2  B*49 7:3  B*21 7:4  B*8 8:2
    B*38 8:3  B*36 8:4  B*31 9:3  B*62 9:4  B*53 10:4
    """
  saved = """
    \u{feff}paper,raw,reported,equivalent,support,thin_near
    A,0,220,0.408397,123,
    A,1,300,1.732118,180,
    A,2,380,2.973689,218,
    A,3,450,4.139803,218,
    A,4,510,5.223709,224,
    A,5,570,6.202515,213,
    A,6,630,7.140505,183,
    A,7,690,8.20598,175,
    A,8,750,9.09597,146,Top
    A,9,790,9.787645,133,Top
    A,10,800,10,62,Top
    B,0,200,0,123,
    B,1,260,1,225,
    B,2,320,2,296,
    B,3,380,3,324,
    B,4,440,4,334,
    B,5,500,5,330,
    B,6,560,6,325,
    B,7,620,7,295,
    B,8,680,8,276,
    B,9,740,9,228,
    B,10,800,10,146,Top

    """
  stdout = """
    A -> B
      Linked to B by the percentile method.
      Evidence: 1,000 candidates, 40% of marks shared, correlation 0.85, overlap 100%.

    B: the reference

    These scores are near a cutoff, and are supported by fewer than 150 candidates:
    cutoff     paper  raw  reported  support
    Top (780)  A        8       750      146
    Top (780)  A        9       790      133
    Top (780)  A       10       800       62
    Top (780)  B       10       800      146

    """
  with_old_tables(() => {
    expect run_exam(plan, scores) == CommandResult { stdout }
    expect read_file("out") == saved
  })
}

test "an overlap just under 95% gets the linear method" with scenarios {
  plan = PlanFile { ..two_papers, scale: Scale { step: 0.25 } }
  scores = """
    A*30 2:0  A*30 3:0  A*125 4:1  A*125 5:1  A*220 6:2  A*220 7:2  A*125 8:3  A*125 9:3
    B*45 1:0  B*45 2:0  B*135 3:1  B*135 4:1  B*195 5:2  B*195 6:2  B*100 7:3  B*99 8:3  B*26 8:4
    B*25 9:4
    """
  stdout = """
    A: the reference

    B -> A
      Linked to A by the linear method.
      Evidence: 1,000 candidates, 40% of marks shared, correlation 0.95, overlap 94%.
      The percentile method would need an overlap of 95%.

    The plan has no cutoffs to check.

    """
  with_old_tables(() => { expect run_exam(plan, scores) == CommandResult { stdout } })
}

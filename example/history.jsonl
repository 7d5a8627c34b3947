{"date": "2025-04-13", "type": "sighting", "report": "R1", "species": "Little Egret", "seen": "2025-04-12", "observers": ["Ann"]}
{"date": "2025-04-14", "type": "sighting", "report": "R2", "species": "Little Egret", "seen": "2025-04-14", "observers": ["Ed", "Flo"]}
{"date": "2025-04-15", "type": "same_bird", "reports": ["R1", "R2"]}
{"date": "2025-04-20", "type": "ballot", "report": "R1", "member": "Bo", "vote": "accept"}
{"date": "2025-04-20", "type": "ballot", "report": "R1", "member": "Cy", "vote": "accept"}
{"date": "2025-04-20", "type": "ballot", "report": "R1", "member": "Di", "vote": "accept"}
{"date": "2025-04-20", "type": "ballot", "report": "R2", "member": "Bo", "vote": "accept"}
{"date": "2025-04-20", "type": "ballot", "report": "R2", "member": "Cy", "vote": "accept"}
{"date": "2025-04-20", "type": "ballot", "report": "R2", "member": "Di", "vote": "accept"}
{"date": "2026-01-10", "type": "sighting", "report": "R3", "species": "Ivory Gull", "seen": "2026-01-09", "observers": ["Gus"]}
{"date": "2026-01-25", "type": "ballot", "report": "R3", "member": "Ann", "vote": "reject"}
{"date": "2026-01-25", "type": "ballot", "report": "R3", "member": "Bo", "vote": "reject"}
{"date": "2026-01-25", "type": "ballot", "report": "R3", "member": "Cy", "vote": "reject"}
{"date": "2026-01-25", "type": "ballot", "report": "R3", "member": "Di", "vote": "reject"}
{"date": "2026-05-03", "type": "sighting", "report": "R4", "species": "Little Egret", "seen": "2026-05-02", "observers": ["Flo"]}
{"date": "2026-05-10", "type": "ballot", "report": "R4", "member": "Ann", "vote": "accept"}
{"date": "2026-05-10", "type": "ballot", "report": "R4", "member": "Bo", "vote": "accept"}
{"date": "2026-05-10", "type": "ballot", "report": "R4", "member": "Cy", "vote": "reject"}
{"date": "2026-05-10", "type": "ballot", "report": "R4", "member": "Di", "vote": "reject"}
{"date": "2026-05-24", "type": "ballot", "report": "R4", "member": "Ann", "vote": "accept"}
{"date": "2026-05-24", "type": "ballot", "report": "R4", "member": "Bo", "vote": "accept"}
{"date": "2026-05-24", "type": "ballot", "report": "R4", "member": "Cy", "vote": "accept"}
{"date": "2026-05-24", "type": "ballot", "report": "R4", "member": "Di", "vote": "reject"}
{"date": "2026-06-02", "type": "sighting", "report": "R5", "species": "Little Egret", "seen": "2026-06-01", "observers": ["Gus"]}
{"date": "2026-06-03", "type": "sighting", "report": "R6", "species": "Little Egret", "seen": "2026-03-15", "observers": ["Ed"]}
{"date": "2026-06-05", "type": "evidence", "report": "R3"}
{"date": "2026-06-06", "type": "recusal", "report": "R3", "member": "Cy"}
{"date": "2026-06-07", "type": "ballot", "report": "R3", "member": "Ann", "vote": "accept"}
{"date": "2026-06-07", "type": "ballot", "report": "R6", "member": "Ann", "vote": "accept"}
{"date": "2026-06-07", "type": "ballot", "report": "R6", "member": "Di", "vote": "accept"}

# Recruit Panel Score Balance

An HTTP service that totals firefighter candidates' marks, and shows how much each result depended
on drawing strict or generous assessors.

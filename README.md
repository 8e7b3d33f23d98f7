# floorplan

Move machines and aisles around an appliance plant, and watch the daily cart mileage change for the week's product mix. SPEC.md has the brief.

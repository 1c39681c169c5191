// Keeps conversion funnels current through late events and joined sessions.

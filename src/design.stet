// Everything that the agent has drawn or entered.
import ./ground { Survey }
import ./pipework { Pipework }
import ./plot { Plot }

pub data Design { plot: Plot = Plot {}, survey: Survey = Map(), pipework: Pipework = Pipework() }

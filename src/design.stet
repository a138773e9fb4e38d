// Everything that the agent has drawn or entered.
import ./plot { Plot }

pub data Design { plot: Plot = Plot {} }
